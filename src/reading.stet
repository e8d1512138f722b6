// One run of the program: the reader's way through the day that a seed gives.
import ./hours { Hour }
import ./library
import ./story { Story }

pub type Reading {
  pub readonly seed: Int,
  pub readonly day: Story,
  past: List<Story>,  // The day as it was before each standing decision, down to its rng.
  // Each decision ever made, as the picks from dawn up to and including it.
  paths: Set<List<Size>>,
}

pub fn Reading.new(seed: Int) -> Reading {
  Reading { seed, day: Story(library.all, seed), past: [], paths: Set() }
}

// Starts with these answers given, one digit for each hour. Returns none if there are no digits,
// or one isn't the number of a choice that's waiting.
pub fn Reading.resume(seed: Int, answers: [u8]) -> Reading? {
  if answers.is_empty() { return none }

  var reading = Reading(seed)
  for digit in answers {
    turn = try reading.day.current
    picked = Int(digit) - '1'
    if not 0 <= picked < turn.casting.scene.choices.size { return none }
    reading.decide(picked)
  }

  reading
}

// The standing answers, as `resume` takes them.
pub fn Reading.answers(self) -> Text {
  var digits = ""
  for decision in @day.decisions { digits.push(u8('1' + decision.picked)) }
  digits
}

// Takes one of the waiting scene's choices, counting from 0.
pub fn Reading.decide(edit self, picked: Size) {
  require @day.current is some(turn) and picked < turn.casting.scene.choices.size

  @past.push(@day)
  @day.decide(picked)
  @paths.add(@picks())
}

fn Reading.picks(self) -> List<Size> { @day.decisions.map(decision => decision.picked) }

// Which of the waiting scene's choices have been picked before, after the same earlier answers.
pub fn Reading.tried(self) -> List<Size> {
  turn = @day.current else return []
  choices = List.filled_by(turn.casting.scene.choices.size, picked => Size(picked))
  choices.filter(picked => @paths.has(@picks() + [picked]))
}

// Takes back this hour's decision, and all later ones.
pub fn Reading.back_to(edit self, hour: Hour) {
  require Int(hour) < @day.decisions.size

  @day = @past[Int(hour)]
  @past.truncate(Int(hour))
}
