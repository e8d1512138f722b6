// A plain model of all that a day prints. It follows a Story, and words everything itself, so it
// mustn't call narration, prose, Turn.tell or any of the epilogue's code.
import ./asides
import ./epilogue
import ./feelings { Fact }
import ./hours { Hour }
import ./library
import ./people { Person }
import ./roofs { Roof }
import ./story { Story }
import ./turns { Turn }

// Any one line that the reader types. A Bool picks the second choice.
pub type Line = choose(Bool) | look(Aside) | back(Hour?) | forward
pub type Aside = who | map | story | help | nonsense

pub fn typed(lines: [Line]) -> Text {
  var input = ""
  for line in lines {
    input += match line {
      :choose(is_second) => if is_second { "2\n" } else { "1\n" }
      :look(aside) => "{aside}\n"
      :back(none) => "back\n"
      :back(some(hour)) => "back {hour}\n"
      :forward => "forward\n"
    }
  }

  input
}

// Splits text at its blank lines, and drops the line breaks, the indents and a heading's dashes.
pub fn blocks(text: Str) -> List<Text> {
  text.split_text("\n\n").map(block => block.words().filter(word => not is_rule(word)).join(" "))
}

fn is_rule(word: Str) -> Bool { word.starts_with("--") and word.ends_with("--") }

// A day that has been played straight through from dawn. `shown` has the scenes that were answered.
data Run {
  seed: Int,
  day: Story,
  digits: Text = "",
  shown: List<Turn> = [],
  credits: List<Credit> = [],
  abandoned: List<Text> = [],  // The digits that stood each time that the reader went back.
  undone: List<Undone> = [],   // Every decision that was ever taken back, in that order.
}

data Undone { hour: Size, turn: Turn, picked: Size }

fn fresh_run(seed: Int, digits: Str) -> Run {
  var run = Run { seed, day: Story(library.all, seed) }
  for digit in digits.bytes { run.answer(Int(digit) - '1') }
  run
}

fn Run.answer(edit self, picked: Size) {
  turn = copy @day.current else panic("it's dusk")
  lead = turn.casting.cast[0]
  deed = worded(turn.casting.scene.choices[picked].memory, turn)
  @credits.push(Credit { lead, sentence: "At {turn.hour.clock}, as {lead.called}, you {deed}." })
  @digits += "{picked + 1}"
  @shown.push(turn)
  @day.decide(picked)
}

fn Run.bullets(self) -> Text { @credits.map(credit => "* {credit.sentence}").join(" ") }

fn Run.place(self) -> Text {
  "To find your place again, run with --seed {@seed} --answers {@digits}."
}

fn Run.story(self) -> List<Text> {
  if @digits == "" { ["You haven't decided anything yet."] } else { [@bullets(), @place()] }
}

// The blocks that the program should print, if `--answers` has the `given` digits, or is left out
// for none, and the input ends after these lines.
pub fn expected(seed: Int, given: Str, lines: [Line]) -> List<Text> {
  var run = fresh_run(seed, given)
  var told: List<Text> = [
    "FOLLOW THE CUT KITE",
    "(To come back to this day, run with --seed {seed}.)",
  ]
  told += if given == "" {
    prologue(run.day.current else panic("a story begins with a scene"))
  } else {
    [run.bullets()]
  }

  told += run.arrival() + [run.question()]
  for line in lines {
    reply = match copy run.day.current {
      some(turn) => reply_in_scene(line, turn, edit run)
      none => reply_at_dusk(line, edit run) else break
    }

    // With no reply, there's no blank line before the question comes again.
    if reply.is_empty() {
      told[told.size - 1] += " {run.question()}"
    } else {
      told += reply + [run.question()]
    }
  }

  if run.day.current is some(turn) {
    told += ["The day goes on without you."] + run.evening(run.shown + [turn])
  }

  blocks(told.join("\n\n"))
}

// The blocks that are printed before the next question.
fn reply_in_scene(line: Line, turn: Turn, edit run: Run) -> List<Text> {
  match line {
    :choose(is_second) => go_on(if is_second { 1 } else { 0 }, turn, edit run)
    :look(aside) => look(aside, turn, run)
    :back(hour) => go_back(hour, edit run)
    :forward => go_forward(edit run)
  }
}

// The same, or none if the line finishes.
fn reply_at_dusk(line: Line, edit run: Run) -> List<Text>? {
  match line {
    :choose(_) => none
    :look(:story) => run.story()
    :back(hour) => go_back(hour, edit run)
    :look(_) | :forward => []
  }
}

// The waiting scene or dusk, as far as its question.
fn Run.arrival(self) -> List<Text> {
  turn = @day.current else return @evening(@shown)
  var menu = ""
  for at, choice in turn.casting.scene.choices {
    menu += "{at + 1}. {choice.label} "
    if @abandoned.any(path => path.starts_with("{@digits}{at + 1}")) { menu += "(tried) " }
  }

  scene(turn, @shown, @credits) + [worded(menu, turn)]
}

fn Run.question(self) -> Text {
  turn = @day.current else return "Type story or back, or press Enter to finish."
  prompt(turn)
}

fn Run.evening(self, shown: [Turn]) -> List<Text> {
  var told = dusk(shown, @credits, @day.neighborhood.facts)
  told.push("To live this day again and choose differently, run with --seed {@seed}.")
  if @digits != "" { told.push(@place()) }
  told
}

fn go_on(picked: Size, turn: Turn, edit run: Run) -> List<Text> {
  run.answer(picked)
  outcome = worded(turn.casting.scene.choices[picked].outcome, turn)
  [outcome, flight(turn, run.day.current)] + run.arrival()
}

// Going back is starting again, and typing only the answers that stand.
fn go_back(hour: Hour?, edit run: Run) -> List<Text> {
  if run.digits == "" { return ["You haven't decided anything yet."] }

  kept = hour.map(named => Int(named)) else (run.digits.size - 1)
  if kept >= run.digits.size {
    others = hour_words[..run.digits.size - 1].join(", ")
    last = hour_words[run.digits.size - 1]
    return ["You can go back to {others}{if others == "" { "" } else { " or " }}{last}."]
  }

  for at in kept..run.digits.size {
    run.undone.push(Undone { hour: at, turn: run.shown[at], picked: Int(run.digits[at]) - '1' })
  }

  abandoned = run.abandoned + [run.digits]
  run = Run { ..fresh_run(run.seed, run.digits[..kept]), abandoned, undone: run.undone }
  ["You wind in the string, and it's {clock(kept)} again."] + run.arrival()
}

// Going forward is typing each hour's last undone answer, while it means what it meant before.
fn go_forward(edit run: Run) -> List<Text> {
  start = run.digits.size
  while run.day.current is some(turn) {
    undone = run.undone.last_where(each => each.hour == run.digits.size) else break
    if meaning(turn, undone.picked) != meaning(undone.turn, undone.picked) { break }
    run.answer(undone.picked)
  }

  if run.digits.size == start { return ["There's nothing to go forward to."] }
  bullets = run.credits[start..].map(credit => "* {credit.sentence}").join(" ")
  ["You let out the string, and it's {clock(run.digits.size)}.", bullets] + run.arrival()
}

fn meaning(turn: Turn, picked: Size) -> Text {
  script = turn.casting.scene
  choice = script.choices.get(picked) else return "no such choice"
  words = [script.title, script.passage, choice.label, choice.outcome, choice.memory]
  "{turn.casting.cast} {worded(words.join(" / "), turn)}"
}

fn clock(decision_count: Size) -> Text {
  match decision_count {
    3 => "noon"
    9 => "dusk"
    else => "{hour_words[decision_count]} o'clock"
  }
}

const hour_words: List<Text> = [
  "nine", "ten", "eleven", "noon", "one", "two", "three", "four", "five",
]

data Credit { lead: Person, sentence: Text }

fn prompt(turn: Turn) -> Text {
  last = turn.casting.scene.choices.size
  others = List.filled_by(last - 1, at => "{at + 1}")
  "Type {others.join(", ")} or {last}. (Or who, map, story, back, help or quit.)"
}

fn prologue(first: Turn) -> List<Text> {
  [
    "Ahmedabad, the fourteenth of January. It's Uttarayan, when the sun turns north and the whole "
      + "city goes upstairs. In the old lane called Bulbul ni Pol, eight houses lean together "
      + "around a square, so close that you can cross from roof to roof, and everybody does.",
    "This is about a yellow kite with a green moon on it. Whoever catches it, you will be.",
    "It goes up from the {first.from.family} roof, with the wind blowing toward the "
      + "{first.wind.toward}, and is cut in four minutes. {drift(first.from, first.casting.roof)}",
  ]
}

fn drift(from: Roof, to: Roof) -> Text {
  "Away it drifts, from the {from.family} roof to the {to.family} roof."
}

fn scene(turn: Turn, shown: [Turn], credits: [Credit]) -> List<Text> {
  (hour, script) = (turn.hour, turn.casting.scene)
  var told: List<Text> = [
    "{upper_first(hour.clock)}: {script.title}",
    "{hours.sky(hour)} Here comes the kite. {hours.catching(hour)}",
    cast_list(turn, shown),
  ]
  for at, credit in reverse credits {
    if turn.grounds.any(fact => fact.cause == at) {
      told.push("({credit.sentence})")
      break
    }
  }

  told + [worded(script.passage, turn)]
}

fn cast_list(turn: Turn, shown: [Turn]) -> Text {
  (cast, roof) = (turn.casting.cast, turn.casting.roof)
  var text = ""
  for at, person in cast {
    is_stranger = shown.all(earlier => not earlier.casting.cast.has(person))
    text += "{["You are", "With you is", "So is"][at]} {person.introduction(cast[0], is_stranger)}. "
    if at == 0 and person.home != roof { text += "You're visiting the {roof.family} roof. " }
  }

  text
}

fn look(aside: Aside, turn: Turn, run: Run) -> List<Text> {
  (roof, lane) = (turn.casting.roof, run.day.neighborhood)
  match aside {
    :who => {
      present = Person.all.filter(person => (lane.visits.get(person) else person.home) == roof)
      ["On the {roof.family} roof: {names(present)}.", minds(present, lane.facts)]
    }
    :map => [
      roofs.map_lines(roof).join(" "),
      "North is at the top. The kite came to the {roof.family} roof from the "
        + "{turn.from.family} roof, on a wind blowing toward the {turn.wind.toward}.",
    ]
    :story => run.story()
    :help => [asides.help().join(" ")]
    :nonsense => []
  }
}

// What `who` says that these people have on their minds.
pub fn minds(present: [Person], facts: [Fact]) -> Text {
  var entries = List<Text>()
  for person in present {
    for fact in facts {
      if fact.who == person { entries.push("{fact.feeling.kind}: {summary(fact)}") }
      if fact.toward == person and second_sentence(fact, facts) is some(sentence) {
        entries.push("{fact.feeling.kind}: {sentence}")
      }
    }
  }

  entries.join(" ")
}

fn flight(turn: Turn, next: Turn?) -> Text {
  cut = "You send the yellow kite up again. {hours.cutting(turn.hour)}"
  coming = next else return "The wind holds, blowing toward the {turn.wind.toward}. {cut}"
  change = if coming.wind == turn.wind { "holds, blowing" } else { "swings round, and blows" }
  "The wind {change} toward the {coming.wind.toward}. {cut} "
    + drift(turn.casting.roof, coming.casting.roof)
}

fn dusk(shown: [Turn], credits: [Credit], facts: [Fact]) -> List<Text> {
  var told: List<Text> = [
    "Dusk",
    "The wind softens, and the fighting stops. Now the tukkals come out: paper lanterns, each "
      + "with a candle stub, tied one after another to the steadiest string in the house. They "
      + "climb in long slanting ladders until the sky over the old city is full of small, slow "
      + "fires.",
  ]
  var homes = List<Roof>(), holders = List<Person>()
  for turn in shown {
    holders.push_unique(turn.casting.cast[0])
    for person in turn.casting.cast { homes.push_unique(person.home) }
  }

  for home in homes { told.push(household(home, credits, facts)) }
  told.push(
    "And beyond the lanterns, going {shown[shown.size - 1].wind.toward} on the wind, there's a "
      + "speck that was yellow by daylight. Today it belonged to {names(holders)}. Somewhere, "
      + "someone is looking up, and starting to run."
  )
  told
}

fn household(home: Roof, credits: [Credit], facts: [Fact]) -> Text {
  var text = "{epilogue.lanterns(home)}"
  for credit in credits {
    if credit.lead.home == home { text += " * {credit.sentence}" }
  }

  "{text} {tidings(home, facts)}"
}

// What dusk says of the feelings in a house.
pub fn tidings(home: Roof, facts: [Fact]) -> Text {
  var sentences = List<Text>()
  for fact in facts {
    if fact.cause is none { continue }
    if fact.who.home == home {
      sentences.push(summary(fact))
    } else if fact.toward?.home == home and second_sentence(fact, facts) is some(sentence) {
      sentences.push(sentence)
    }
  }

  if sentences.is_empty() and facts.first_where(fact => fact.who.home == home) is some(fact) {
    sentences.push(summary(fact))
  }

  sentences.join(" ")
}

// What's told of the person whom a feeling is toward, if anything.
fn second_sentence(fact: Fact, facts: [Fact]) -> Text? {
  other = try fact.toward
  for own in facts {
    if (own.who, own.feeling, own.toward) == (other, fact.feeling, some(fact.who)) { return none }
  }

  (x, y) = (other.called, fact.who.called)
  match fact.feeling {
    :friends => "{x} keeps a place on the parapet for {y}."
    :feuding => "{x} is not speaking to {y}, at some length."
    :civil => "{x} has a truce with {y}, and is careful not to lean on it."
    :reconciled => "{x} has made it up with {y}, and wonders what took so long."
    :courting => "{x} has had a yes from {y}, and is no use to anybody."
    :patient => "{x} has made a bargain with {y}, and hopes that a year is a long time."
    :partners => "{x} has a partner, {y}, and is already ordering things."
    else => none
  }
}

fn summary(fact: Fact) -> Text {
  cast = [some(fact.who), fact.toward].filter_map(person => person)
  filled(feelings.summary(fact.feeling), cast, fact.about)
}

fn worded(template: Str, turn: Turn) -> Text {
  matters = turn.grounds.map(fact => fact.about).filter(about => about != "")
  filled(template, turn.casting.cast, matters.first() else "")
}

fn filled(template: Str, cast: [Person], matter: Str) -> Text {
  var text = template.replace("<matter>", matter)
  for at, person in cast {
    (role, gender) = (["lead", "other", "third"][at], person.gender)
    text = text.replace("<{role}>", person.called)
    for (slot, word) in [("he", gender.he), ("him", gender.him), ("his", gender.his)] {
      text = text.replace("<{role}.{slot}>", word)
      text = text.replace("<{role}.{upper_first(slot)}>", upper_first(word))
    }
  }

  text
}

fn upper_first(word: Str) -> Text { word[..1].upper_ascii() + word[1..] }

fn names(group: [Person]) -> Text {
  var text = ""
  for at, person in group {
    if at > 0 {
      text += if at == group.size - 1 { " and " } else { ", " }
    }

    text += person.called
  }

  text
}
