// Follow the Cut Kite: a story of Ahmedabad's kite festival, told a line at a time.
import cli
import io
import ./dialogue
import ./library
import ./reading { Reading, spells }
import ./story { Story }

// Follow one kite from roof to roof, and make a decision for each person who catches it.
data Options {
  seed: Int?,      // replay the day with this number
  answers: Text?,  // start with these choices made, such as 121 (needs --seed)
} where answers is none or seed is not none, "--answers needs --seed"

Options is cli.Cli { answers as "--answers DIGITS" }

const fresh_seed_count = 1_000_000  // Few enough digits to write down.

fn main() -> u8 {
  claim before Story.new(scenes, day_seed) {
    scenes == library.all
      and last cli.read<Options> returned options
      and (options.seed is none or options.seed == day_seed)
  }

  // The day that's played is the one of that seed, with just the answers that were given.
  claim before dialogue.play(start) {
    last Story.new(_, day_seed) returned _
      and start.seed == day_seed
      and last cli.read<Options> returned options
      and spells((options.answers else "").bytes, start.day.decisions)
  }

  options = cli.read<Options>("cut-kite") catch e { return cli.report(e) }
  seed = options.seed else Random.below(fresh_seed_count)
  reading = match options.answers {
    none => Reading(seed)
    some(answers) => Reading.resume(seed, answers) else return cli.report(
      cli.invalid("cut-kite", "--answers takes one to nine digits, each the number of a choice")
    )
  }

  dialogue.play(reading) catch e { return io.report(1, "cut-kite: {e}") }

  0
}
