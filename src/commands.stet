// What the reader can type.

pub type Command = choose(Size) | who | map | story | help | quit | unknown

// Choices are typed from 1, and counted from 0.
pub fn parse(line: [u8], choice_count: Size) -> Command {
  claim if result is :choose(picked) { picked < choice_count }
  claim every picked in 0..choice_count {
    (result == :choose(picked)) == (line.trim().lower_ascii().parse_digits(10) == picked + 1)
  }

  claim if result is :quit { line.trim().lower_ascii() is "quit" | "q" }

  word = line.trim().lower_ascii()
  if word.parse_digits(10) is some(number) and 1 <= number <= choice_count {
    return :choose(number - 1)
  }

  match word {
    "who" | "w" => :who
    "map" | "m" => :map
    "story" | "s" => :story
    "help" | "h" | "?" => :help
    "quit" | "q" => :quit
    else => :unknown
  }
}

expect parse("1", 2) == :choose(0)
expect parse(" 2 ", 2) == :choose(1)
expect parse("who", 2) == :who
expect parse("m", 2) == :map
expect parse("?", 2) == :help
expect parse("QUIT", 2) == :quit

test "a command ignores case, and can be shortened to its first letter" {
  (word, command) = each(
    ("who", Command.who),
    ("map", Command.map),
    ("story", Command.story),
    ("help", Command.help),
    ("quit", Command.quit),
  )
  typed = each(word, word[..1])
  expect parse(typed, 2) == command and parse(typed.upper_ascii(), 2) == command
}

test "anything else decides nothing" {
  expect parse(each("", "0", "3", "-1", "1 2", "1x", "story noon", "99999999999999999999999"), 2)
    == :unknown
  expect parse([0xff], 2) == :unknown
}
