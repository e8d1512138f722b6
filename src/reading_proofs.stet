// The terms of Reading's claims, and the lemmas about it. None of this runs in the program.
part of reading

spec fn day_before(hour: Int, past: [Story], day: Story) -> Story { past.get(hour) else day }

spec fn are_hourly_from(first: Int, decisions: [Decision]) -> Bool {
  every at, decision in decisions { Int(decision.turn.hour) == first + at }
}

// These two are for claims, which can't call a method that edits.
fn dawn(seed: Int) -> Story? { Story(library.all, seed) }

fn decided(day: Story, picked: Size) -> Story? {
  turn = try day.current
  if picked >= turn.casting.scene.choices.size { return none }
  var later = copy day
  later.decide(picked)
  later
}

// There's one digit for each decision, in order, and it's the number that picks that choice.
pub spec fn spells(digits: [u8], decisions: [Decision]) -> Bool {
  digits.size == decisions.size
    and every at, decision in decisions { digits[at] == '1' + decision.picked }
}

spec fn puts_back(before: Reading, after: Reading) -> Bool {
  start = before.day.decisions.size
  count = after.day.decisions.size - start
  0 <= count <= before.taken_back.size
    and after.taken_back == before.taken_back[count..]
    and every at in start..after.day.decisions.size {
      is_repeat_of(before.taken_back[at - start], after.day.decisions[at])
    }
}

// It's the same choice, at the same hour, in the same scene, with the same people in its roles.
spec fn is_repeat_of(made: Decision, again: Decision) -> Bool {
  again.picked == made.picked
    and again.turn.hour == made.turn.hour
    and again.turn.casting.scene == made.turn.casting.scene
    and again.turn.casting.cast == made.turn.casting.cast
}

// The earlier reading passed through this point, and all its decisions from here were taken back.
spec fn can_retrace(earlier: Reading, now: Reading) -> Bool {
  start = now.day.decisions.size
  start <= earlier.day.decisions.size <= start + now.taken_back.size
    and identical(now.day, day_before(start, earlier.past, earlier.day))
    and every at in start..earlier.day.decisions.size {
      now.taken_back[at - start] == earlier.day.decisions[at]
    }
}

// The day is one that the earlier reading passed through, or has gone on from where that ended.
spec fn is_retracing(earlier: Reading, day: Story) -> Bool {
  if day.decisions.size <= earlier.day.decisions.size {
    identical(day, day_before(day.decisions.size, earlier.past, earlier.day))
  } else {
    earlier.day.decisions.is_prefix_of(day.decisions)
  }
}

// Straight after going back, going forward puts back every decision that was taken. Nothing calls
// this: it's here for its claim, which can't itself call a method that edits.
pub fn back_and_forward(reading: Reading, hour: Hour) -> Reading {
  require Int(hour) < reading.day.decisions.size
  claim reading.day.decisions.is_prefix_of(result.day.decisions)

  var later = copy reading
  later.back_to(hour)
  prove can_retrace(reading, later)
  later.forward()
  later
}

// Nothing that was taken back leaves a trace in the day, and nor does starting from `--answers`.
pub proof fn only_standing_answers_matter(one: Reading, other: Reading) {
  require one.seed == other.seed, one.picks() == other.picks()
  claim identical(one.day, other.day)

  agree_before(one.past.size, one, other)
}

proof fn agree_before(hour: Size, one: Reading, other: Reading) {
  require one.seed == other.seed, one.picks() == other.picks(), hour <= one.past.size
  claim identical(day_before(hour, one.past, one.day), day_before(hour, other.past, other.day))

  if hour > 0 { agree_before(hour - 1, one, other) }
}

pub proof fn place_leads_back(reading: Reading) {
  require not reading.day.decisions.is_empty()
  claim if Reading.resume(reading.seed, reading.answers().bytes) returns found {
    found is some(resumed) and identical(resumed.day, reading.day)
  }
}
