// Tells the story as lines of text.
import ./feelings { Fact }
import ./hours { Hour }
import ./people { Person }
import ./prose { capitalized, listed, paragraph, paragraphs }
import ./reading { Reading }
import ./roofs { Wind }
import ./story { are_caused_within }
import ./turns { Decision, Turn }

pub fn heading(words: Str) -> List<Text> { ["--- {words} ".pad_end(prose.line_width, '-'), ""] }

pub fn seed_line(seed: Int) -> Text { "(To come back to this day, run with --seed {seed}.)" }

// How to come back to this point of the day.
pub fn place(reading: Reading) -> List<Text> {
  ["To find your place again,", "run with --seed {reading.seed} --answers {reading.answers()}."]
}

// What follows the epilogue.
pub fn closing(reading: Reading) -> List<Text> {
  lines: List<Text> = [
    "To live this day again and choose differently,",
    "run with --seed {reading.seed}.",
  ]
  if reading.day.decisions.is_empty() { lines } else { lines + [""] + place(reading) }
}

pub fn title(seed: Int) -> List<Text> { heading("FOLLOW THE CUT KITE") + [seed_line(seed), ""] }

pub fn prologue(first: Turn) -> List<Text> {
  paragraphs("""
    Ahmedabad, the fourteenth of January. It's Uttarayan, when the sun turns north and the whole
    city goes upstairs. In the old lane called Bulbul ni Pol, eight houses lean together around a
    square, so close that you can cross from roof to roof, and everybody does.

    This is about a yellow kite with a green moon on it. Whoever catches it, you will be.

    It goes up from the {first.from.family} roof, with the wind blowing toward the
    {first.wind.toward}, and is cut in four minutes. {drift(first)}
    """)
}

fn drift(turn: Turn) -> Text {
  "Away it drifts, from the {turn.from.family} roof to the {turn.casting.roof.family} roof."
}

// The scene as far as its choices. `earlier` is every decision so far, and `tried` has the
// choices to mark.
pub fn scene(turn: Turn, earlier: [Decision], tried: [Size] = []) -> List<Text> {
  proved require are_caused_within(turn.grounds, earlier.size)
  claim never panics except [prose.fill]
  claim result.last_items(menu(turn, tried).size + 1) == menu(turn, tried) + [""]

  var lines = heading("{capitalized(turn.hour.clock)}: {turn.casting.scene.title}")
  lines += paragraphs("{hours.sky(turn.hour)} Here comes the kite. {hours.catching(turn.hour)}")
  lines += paragraphs(introductions(turn, earlier))
  if turn.grounds.filter_map(fact => fact.cause).max() is some(cause) {
    lines += paragraphs("({recollection(earlier[cause])})")
  }

  lines + paragraphs(turn.tell(turn.casting.scene.passage)) + menu(turn, tried) + [""]
}

fn menu(turn: Turn, tried: [Size]) -> List<Text> {
  // Every choice is listed, beside the number that picks it, and marked if it has been tried.
  spec choices = turn.casting.scene.choices
  claim result == range_list(0, choices.size).flat_map(picked => {
    label = turn.tell(choices[picked].label)
    paragraph(if tried.has(picked) { "{label} (tried)" } else { label }, "  {picked + 1}. ")
  })

  var lines = List<Text>()
  for at, choice in turn.casting.scene.choices {
    label = turn.tell(choice.label)
    lines += paragraph(if tried.has(at) { "{label} (tried)" } else { label }, "  {at + 1}. ")
  }

  lines
}

fn introductions(turn: Turn, earlier: [Decision]) -> Text {
  met = earlier.flat_map(decision => decision.turn.casting.cast)
  lead = turn.casting.lead()
  var text = "You are {lead.introduction(lead, not met.has(lead))}."
  if lead.home != turn.casting.roof {
    text += " You're visiting the {turn.casting.roof.family} roof."
  }

  for at, person in turn.casting.cast[1..] {
    opening = if at == 0 { "With you is" } else { "So is" }
    text += " {opening} {person.introduction(lead, not met.has(person))}."
  }

  text
}

// One sentence that credits the reader with a decision.
pub fn recollection(decision: Decision) -> Text {
  claim before Turn.tell(turn, template) {
    turn == decision.turn and template == turn.casting.scene.choices[decision.picked].memory
  }

  turn = decision.turn
  deed = turn.tell(decision.choice().memory)
  "At {turn.hour.clock}, as {turn.casting.lead().called}, you {deed}."
}

// That sentence as a bullet, for dusk, `story`, `forward` and `--answers`.
pub fn credit(decision: Decision) -> List<Text> {
  claim result == paragraph(recollection(decision), "  * ")

  paragraph(recollection(decision), "  * ")
}

// A bullet for each decision, oldest first.
pub fn recap(decisions: [Decision]) -> List<Text> { decisions.flat_map(credit) + [""] }

// Putting a decision back credits the reader with nothing new.
pub proof fn put_back_is_recalled_alike(made: Decision, again: Decision) {
  require again.turn.hour == made.turn.hour, again.picked == made.picked
  claim if made.fits(again.turn) returns fits {
    if recollection(made) returns before {
      if recollection(again) returns after {
        if fits { after == before }
      }
    }
  }
}

// How things stand for the one who holds the feeling.
pub fn state_of(fact: Fact) -> Text { fill_from(fact, feelings.summary(fact.feeling)) }

// How things stand for the one who shares it.
pub fn other_side_of(fact: Fact) -> Text {
  require fact.has_other_side()

  fill_from(fact, feelings.other_side(fact.feeling) else panic("the feeling has to be shared"))
}

fn fill_from(fact: Fact, template: Str) -> Text {
  var cast: List<Person> = [fact.who]
  if fact.toward is some(other) { cast.push(other) }
  prose.fill(template, cast, fact.about)
}

pub fn prompt(turn: Turn) -> Text {
  numbers = turn.casting.scene.choices.size
  "Type {listed(List.filled_by(numbers, at => "{at + 1}"), "or")}. (Or who, map, story, back, help or quit.)"
}

pub const dusk_prompt = "Type story or back, or press Enter to finish."

// What comes of a decision, and how the kite leaves for the next scene, if there is one.
pub fn aftermath(decision: Decision, next: Turn?) -> List<Text> {
  // It begins with the outcome of the choice that was picked.
  spec outcome = decision.turn.casting.scene.choices[decision.picked].outcome
  claim ([""] + paragraphs(decision.turn.tell(outcome))).is_prefix_of(result)

  turn = decision.turn
  var flight = weather(turn.wind, next?.wind else turn.wind)
  flight += " You send the yellow kite up again. {hours.cutting(turn.hour)}"
  if next is some(coming) { flight += " {drift(coming)}" }
  [""] + paragraphs(turn.tell(decision.choice().outcome)) + paragraphs(flight)
}

fn weather(before: Wind, now: Wind) -> Text {
  if now == before { return "The wind holds, blowing toward the {now.toward}." }
  "The wind swings round, and blows toward the {now.toward}."
}

pub fn winding_in(hour: Hour) -> List<Text> {
  ["", "You wind in the string, and it's {hour.clock} again.", ""]
}

pub const nothing_decided: List<Text> = ["", "You haven't decided anything yet.", ""]

// The reply to a `back` that leads nowhere.
pub fn hours_behind(decisions: [Decision]) -> List<Text> {
  if decisions.is_empty() { return nothing_decided }
  names = decisions.map(decision => "{decision.turn.hour.name}")
  [""] + paragraphs("You can go back to {listed(names, "or")}.")
}

// `waiting` is the scene that the reader has come forward to, or none at dusk.
pub fn letting_out(waiting: Turn?) -> List<Text> {
  ["", "You let out the string, and it's {waiting?.hour.clock else "dusk"}.", ""]
}

// The reply to a `forward` that leads nowhere.
pub const nothing_ahead: List<Text> = ["", "There's nothing to go forward to.", ""]
