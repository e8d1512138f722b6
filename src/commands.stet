// What the reader can type.
import ./hours { Hour }

pub type Command = choose(Size) | who | map | review(Review) | forward | help | quit | unknown
pub type DuskCommand = review(Review) | finish | slip

// The commands about earlier decisions, which both a scene and dusk take.
pub type Review = story | back(Destination)

// What follows `back`: nothing, an hour, or any other words.
pub type Destination = latest | at(Hour) | elsewhere

// The hour to go back to, if it has one of the decisions that stand.
pub fn Destination.hour(self, decision_count: Size) -> Hour? {
  claim every hour: Hour {
    (result == hour)
      == (Int(hour) < decision_count
        and (self == :at(hour) or (self is :latest and Int(hour) + 1 == decision_count)))
  }

  match self {
    :latest => Hour.all.get(decision_count - 1)
    :at(hour) if Int(hour) < decision_count => hour
    :at(_) | :elsewhere => none
  }
}

// Choices are typed from 1, and counted from 0.
pub fn parse(line: [u8], choice_count: Size) -> Command {
  claim if result is :choose(picked) { picked < choice_count }
  claim every picked in 0..choice_count {
    (result == :choose(picked)) == (line.trim().lower_ascii().parse_digits(10) == picked + 1)
  }

  claim if result is :quit { line.trim().lower_ascii() is "quit" | "q" }

  word = line.trim().lower_ascii()
  if word.parse_digits(10) is some(number) and 1 <= number <= choice_count {
    return :choose(number - 1)
  }

  if parse_review(word) is some(review) { return :review(review) }

  match word {
    "who" | "w" => :who
    "map" | "m" => :map
    "forward" | "f" => :forward
    "help" | "h" | "?" => :help
    "quit" | "q" => :quit
    else => :unknown
  }
}

// Digits finish so that an endless pipe of answers ends.
pub fn parse_at_dusk(line: [u8]) -> DuskCommand {
  claim (result is :finish)
    == (line.trim().lower_ascii() is "quit" | "q"
      or every byte in line.trim() { '0' <= byte <= '9' })

  // Dusk takes `story` and `back` just as a scene does, and finishes on none of a scene's other
  // commands but `quit`.
  claim every choice_count: Size {
    in_scene = parse(line, choice_count)
    match result {
      :review(review) => in_scene == :review(review)
      :finish => in_scene is :choose(_) | :quit | :unknown
      :slip => in_scene is not :review(_)
    }
  }

  word = line.trim().lower_ascii()
  if word.is_empty() or word is "quit" | "q" or word.all(byte => byte.is_digit()) { return :finish }
  if parse_review(word) is some(review) { :review(review) } else { :slip }
}

fn parse_review(words: [u8]) -> Review? {
  if words is "story" | "s" { return :story }

  (first, rest) = cut_word(words)
  if first is "back" | "b" { Review.back(parse_destination(rest)) } else { none }
}

fn parse_destination(words: [u8]) -> Destination {
  if words.is_empty() { return :latest }

  (first, rest) = cut_word(words)
  name = if first is "to" { rest } else { words }
  hour = Hour.all.first_where(hour => hour.name.bytes == name) else return :elsewhere
  :at(hour)
}

// Returns the first word, and what follows the spaces after it.
fn cut_word(words: [u8]) -> ([u8], [u8]) {
  end = words.find_where(byte => byte.is_space()) else words.size
  (words[..end], words[end..].trim_start())
}

expect parse("1", 2) == :choose(0)
expect parse(" 2 ", 2) == :choose(1)
expect parse("who", 2) == :who
expect parse("m", 2) == :map
expect parse("?", 2) == :help
expect parse("QUIT", 2) == :quit

test "a command ignores case, and can be shortened to its first letter" {
  (word, command) = each(
    ("who", Command.who),
    ("map", Command.map),
    ("story", Command.review(:story)),
    ("back", Command.review(:back(:latest))),
    ("forward", Command.forward),
    ("help", Command.help),
    ("quit", Command.quit),
  )
  typed = each(word, word[..1])
  expect parse(typed, 2) == command and parse(typed.upper_ascii(), 2) == command
}

test "`back` takes an hour in words, with or without `to`" {
  at = each(0..9)
  name = ["nine", "ten", "eleven", "noon", "one", "two", "three", "four", "five"][at]
  typed = each("back {name}", "back to {name}", "b {name}", "  B  To \t{name.upper_ascii()} ")
  expect parse(typed, 2) == :review(:back(:at(Hour.all[at])))
}

test "any other words after `back` lead nowhere" {
  words = each("2", "to", "dusk", "six", "n", "to to ten", "toten", "ten o'clock", "ten ten")
  expect parse("back {words}", 2) == :review(:back(:elsewhere))
  expect parse(['b', ' ', 0xff], 2) == :review(:back(:elsewhere))
}

test "only an hour with a standing decision can be gone back to" {
  expect Destination.latest.hour(0) is none and Destination.latest.hour(9) == :five
  expect Destination.at(:noon).hour(3) is none and Destination.at(:noon).hour(4) == :noon
  expect Destination.elsewhere.hour(9) is none
}

test "anything else decides nothing" {
  expect parse(
    each(
      "",
      "0",
      "3",
      "-1",
      "1 2",
      "1x",
      "story noon",
      "backnoon",
      "go back",
      "forward noon",
      "f 1",
      "99999999999999999999999",
    ),
    2,
  ) == :unknown
  expect parse([0xff], 2) == :unknown
}
