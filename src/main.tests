// The command line, and how a reader finds a day again. The tests of what's typed during a day are
// in sessions/.
import server/scenarios { becomes_true, run_command, start_command }
import ./sessions/program { from_last_scene, question, typing, with_program }

test "a seed has to be a number" with scenarios {
  arguments = each("--seed kite", "--seed kite --answers 12")
  with_program(() => {
    refused = run_command(arguments, input: typing("1"))
    expect refused.exit_code == 2 and refused.stdout == "" and refused.stderr.contains("--seed")
  })
}

test "a day without a seed says how to replay it" with scenarios {
  with_program(() => {
    day = run_command("", input: typing("21"))
    seed = day.stdout.cut_text("\nrun with --seed ").1 else panic("the closing lines name the seed")
    expect run_command("--seed {seed.cut('.').0}", input: typing("21")) == day
  })
}

test "a day that Ctrl-C breaks off has shown its seed, and has no epilogue" with scenarios {
  with_program(() => {
    reader = start_command("--seed 373")
    expect becomes_true(1s, () => reader.stdout().contains("Type 1 or 2"))
    reader.signal(:int)
    expect reader.wait_for_exit(1s) == 130
    expect reader.stdout().lines()[1..4]
      == ["", "(To come back to this day, run with --seed 373.)", ""]
    expect not reader.stdout().contains("--- Dusk")
  })
}

test "a new day that's killed at any question can be replayed from what it showed" with scenarios {
  (decision_count, has_piped_output) = (each(0..9), each(false, true))
  input = typing("2".repeat(decision_count))
  with_program(() => {
    reader = start_command("", has_piped_output: has_piped_output)
    reader.type_text(input)
    expect becomes_true(1s, () => reader.stdout().count("Type 1 or 2") == decision_count + 1)
    reader.signal(:kill)

    shown = reader.stdout()
    expect shown.contains("--seed ")
    seed = (shown.cut_text("--seed ").1 else panic("it names the seed")).cut('.').0
    expect run_command("--seed {seed}", input: input).stdout.starts_with(shown)
  })
}

test "`--answers` needs a seed, and one to nine numbers of choices" with scenarios {
  arguments = each(
    "--answers 12",
    "--seed 14 --answers 123",
    "--seed 14 --answers 102",
    "--seed 14 --answers 1211212211",
    "--seed 14 --answers one",
    "--seed 14 --answers -1",
    "--seed 14 --answers=",
    "--seed 14 --answers",
    "--answers --seed 14",
  )
  with_program(() => {
    refused = run_command(arguments, input: typing("1"))
    expect refused.exit_code == 2 and refused.stdout == "" and refused.stderr.contains("--answers")
  })
}

test "a day from `--answers` opens with its decisions, and no prologue" with scenarios {
  with_program(() => {
    told = run_command("--seed 17 --answers 212", input: "back\nstory\n1\nquit\n").stdout
    expect told.starts_with("""
      --- FOLLOW THE CUT KITE ------------------------------------------------------

      (To come back to this day, run with --seed 17.)

        * At nine o'clock, as Tuli, you apologized to Rupaben for cheering in your
          own language.
        * At ten o'clock, as Joel, you showed Stellaben the letter offering you a
          job with a ship's band out of Kochi.
        * At eleven o'clock, as Dineshbhai, you enlisted Tuli in the war against the
          next lane.

      --- Noon: Pull or Slack
      """)
    expect told.contains("they're attacking us!\"\n     (tried)\n\n{question}")
    expect told.contains("\nrun with --seed 17 --answers 21.\n")
    expect told.ends_with("\nrun with --seed 17 --answers 211.\n")
  })
}

test "the place that `story` prints leads to the same point" (seed: Int) with scenarios {
  with_program(() => {
    rest = "story\nwho\nmap\n"
    typed = run_command("--seed {seed}", input: typing("2122") + rest).stdout
    place = typed.cut_text("To find your place again,\nrun with ").1 else panic("it's printed")
    resumed = run_command(place.cut('.').0, input: rest).stdout
    expect from_last_scene(resumed) == from_last_scene(typed)
  })
}
