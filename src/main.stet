// Follow the Cut Kite: a story of Ahmedabad's kite festival, told a line at a time.
import cli
import io
import ./asides
import ./commands
import ./epilogue
import ./library
import ./narration
import ./neighborhood { Neighborhood }
import ./story { Story, Turn }

// Follow one kite from roof to roof, and make a decision for each person who catches it.
data Options {
  seed: Int?,  // replay the day with this number
}

Options is cli.Cli

const fresh_seed_count = 1_000_000  // Few enough digits to write down.

fn print(lines: [Text]) {
  for line in lines { Console.print(line) }
}

// Reads until the reader picks a choice. Returns none if they quit, or the input ends.
fn ask(turn: Turn, neighborhood: Neighborhood, edit input: io.Reader) -> Size? {
  loop {
    Console.print(narration.prompt(turn))
    line = try input.read_line()
    match commands.parse(line, turn.casting.scene.choices.size) {
      :choose(picked) => return picked
      :who => print(asides.who(turn.casting.roof, neighborhood))
      :map => print(asides.map(turn))
      :help => print(asides.help())
      :quit => return none
      :unknown => {}
    }
  }
}

fn play(seed: Int) {
  var day = Story(library.all, seed), input = io.stdin()
  while day.current is some(turn) {
    if day.decisions.is_empty() { print(narration.prologue(turn)) }
    print(narration.scene(turn, day.decisions))
    picked = ask(turn, day.neighborhood, edit input) else break
    day.decide(picked)
    print(narration.aftermath(day.decisions[day.decisions.size - 1], day.current))
  }

  print(epilogue.lines(day))
  print(["To live this day again and choose differently,", "run with --seed {seed}."])
}

fn main() -> u8 {
  options = cli.read<Options>("cut-kite") catch e { return cli.report(e) }
  play(options.seed else Random.below(fresh_seed_count)) catch e {
    return io.report(1, "cut-kite: {e}")
  }

  0
}
