// One run of the program: the reader's way through the day that a seed gives.
// The helpers that only its claims and proofs use are in reading_proofs.stet.
part reading_proofs

import ./hours { Hour }
import ./library
import ./story { Story }
import ./turns { Decision }

pub type Reading {
  pub readonly seed: Int,
  pub readonly day: Story,
  past: List<Story>,  // The day as it was before each standing decision, down to its rng.
  // Each decision ever made, as the picks from dawn up to and including it.
  paths: Set<List<Size>>,
  // For the waiting hour and each later one, the decision that was taken back there last.
  pub readonly taken_back: List<Decision>,
}
  // However the reader got here, the day came from the seed's dawn by the standing answers alone.
  claim @past.size == @day.decisions.size
  claim identical(dawn(@seed), some(day_before(0, @past, @day)))
  claim every at, earlier in @past {
    earlier.decisions == @day.decisions[..at]
      and earlier.current == @day.decisions[at].turn
      and identical(
        decided(earlier, @day.decisions[at].picked),
        some(day_before(at + 1, @past, @day)),
      )
  }
  claim are_hourly_from(@day.decisions.size, @taken_back)

pub fn Reading.new(seed: Int) -> Reading {
  claim never panics
  claim result.seed == seed and result.day.decisions.is_empty() and result.paths.is_empty()
  claim result.taken_back.is_empty()

  Reading { seed, day: Story(library.all, seed), past: [], paths: Set(), taken_back: [] }
}

// Starts with these answers given, one digit for each hour. Returns none if there are no digits,
// or one isn't the number of a choice that's waiting.
pub fn Reading.resume(seed: Int, answers: [u8]) -> Reading? {
  claim never panics except [prose.fill]
  claim if result is some(reading) {
    reading.seed == seed and answers.size >= 1 and spells(answers, reading.day.decisions)
  }

  claim if result is some(reading) { reading.taken_back.is_empty() }

  // Any point that can be reached is found again from its answers.
  claim every other: Reading {
    if other.seed == seed and answers.size >= 1 and spells(answers, other.day.decisions) {
      result is some(reading) and identical(reading.day, other.day)
    }
  }

  if answers.is_empty() { return none }

  var reading = Reading(seed)
  for at, digit in answers {
    invariant reading.seed == seed and spells(answers[..at], reading.day.decisions)
    invariant every other: Reading {
      if other.seed == seed and spells(answers, other.day.decisions) {
        identical(reading.day, day_before(at, other.past, other.day))
      }
    }

    turn = try reading.day.current
    picked = Int(digit) - '1'
    if not 0 <= picked < turn.casting.scene.choices.size { return none }
    reading.decide(picked)
  }

  reading
}

// The standing answers, as `resume` takes them.
pub fn Reading.answers(self) -> Text {
  claim spells(result.bytes, @day.decisions)

  var digits = ""
  for decision in @day.decisions { digits.push(u8('1' + decision.picked)) }
  digits
}

// Takes one of the waiting scene's choices, counting from 0.
pub fn Reading.decide(edit self, picked: Size) {
  require @day.current is some(turn) and picked < turn.casting.scene.choices.size

  claim @seed == old @seed and identical(decided(old @day, picked), some(@day))
  claim old @day.current is some(turn)
    and @day.decisions == old @day.decisions + [Decision { turn, picked }]

  // This choice is now tried, and no other mark comes or goes.
  claim every path: List<Size> {
    @paths.has(path) == ((old @paths).has(path) or path == @picks())
  }

  // What was taken back at the later hours is kept.
  claim @taken_back == (old @taken_back)[min(1, (old @taken_back).size)..]

  if not @taken_back.is_empty() { _ = @taken_back.remove(0) }
  prove are_hourly_from(@day.decisions.size + 1, @taken_back)
  @past.push(@day)
  @day.decide(picked)
  @paths.add(@picks())
}

fn Reading.picks(self) -> List<Size> { @day.decisions.map(decision => decision.picked) }

// Which of the waiting scene's choices have been picked before, after the same earlier answers.
pub fn Reading.tried(self) -> List<Size> {
  claim every picked: Size {
    result.has(picked)
      == (@day.current is some(turn)
        and picked < turn.casting.scene.choices.size
        and @paths.has(@picks() + [picked]))
  }

  turn = @day.current else return []
  choices = List.filled_by(turn.casting.scene.choices.size, picked => Size(picked))
  choices.filter(picked => @paths.has(@picks() + [picked]))
}

// Takes back this hour's decision, and all later ones.
pub fn Reading.back_to(edit self, hour: Hour) {
  require Int(hour) < @day.decisions.size

  // The earlier decisions stand, that hour's scene waits again, and no mark is cleared.
  claim @day.decisions == (old @day.decisions)[..Int(hour)]
  claim @day.current == (old @day.decisions)[Int(hour)].turn
  claim @seed == old @seed and identical(@paths, old @paths)

  // They take the place of any that were taken back at their hours before.
  claim @taken_back == (old @day.decisions)[Int(hour)..] + old @taken_back

  @taken_back = @day.decisions[Int(hour)..] + @taken_back
  @day = @past[Int(hour)]
  @past.truncate(Int(hour))
}

// A new answer can change the later scenes, and there an old pick would be a decision that the
// reader never made.
pub fn Reading.can_go_forward(self) -> Bool {
  @day.current is some(turn) and @taken_back.first() is some(decision) and decision.fits(turn)
}

// Puts back the decisions that were taken back, in order, for as long as they fit.
pub fn Reading.forward(edit self) {
  claim terminates

  // No decision that stands is changed.
  claim @seed == old @seed and (old @day.decisions).is_prefix_of(@day.decisions)

  // Each new one is the decision that was taken back last at its hour, and the rest are kept.
  claim puts_back(old self, self)
  claim Story.decide.calls.size == @day.decisions.size - (old @day.decisions).size
  claim before Story.decide(day, picked) {
    last Decision.fits(made, turn) returned true and day.current == turn and made.picked == picked
  }

  // It stops only at an hour that has nothing to put back.
  claim if @day.current is some(turn) and @taken_back.first() is some(next) {
    last Decision.fits(made, waiting) returned false and made == next and waiting == turn
  }

  // If the decisions that were taken back once led on from here, it puts them all back.
  claim every earlier: Reading {
    if can_retrace(earlier, old self) { earlier.day.decisions.is_prefix_of(@day.decisions) }
  }

  while @can_go_forward() {
    invariant @seed == old @seed and (old @day.decisions).is_prefix_of(@day.decisions)
    invariant puts_back(old self, self)
    invariant Story.decide.calls.size == @day.decisions.size - (old @day.decisions).size
    invariant every earlier: Reading {
      if can_retrace(earlier, old self) { is_retracing(earlier, @day) }
    }

    decreases @taken_back.size

    @decide(@taken_back[0].picked)
  }
}
