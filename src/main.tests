// These tests run the real main on a simulated machine.
import server/scenarios { becomes_true, run_command, start_command }
import ./roofs { Roof }
import ./sessions/program { from_last_scene, question, scene_count, with_program }

test "a day has nine scenes, and the same seed tells it the same way" with scenarios {
  with_program(() => {
    day = run_command("--seed 7", input: "1\n".repeat(9))
    expect day.exit_code == 0 and day.stderr == ""
    expect scene_count(day.stdout) == 9
    expect run_command("--seed 7", input: "1\n".repeat(9)) == day
    expect run_command("--seed 8", input: "1\n".repeat(9)) != day
    expect run_command("--seed 7", input: "2\n".repeat(9)) != day
  })
}

test "a day without a seed says how to replay it" with scenarios {
  with_program(() => {
    day = run_command("", input: "2\n1\n")
    seed = day.stdout.cut_text("\nrun with --seed ").1 else panic("the closing lines name the seed")
    expect run_command("--seed {seed.cut('.').0}", input: "2\n1\n") == day
  })
}

test "the story waits for a choice, and asks again after anything else" with scenarios {
  with_program(() => {
    reader = start_command("--seed 1")
    expect becomes_true(1s, () => reader.stdout().count("Type 1 or 2") == 1)
    reader.type_text("7\n")
    expect becomes_true(1s, () => reader.stdout().count("Type 1 or 2") == 2)
    expect scene_count(reader.stdout()) == 1
    reader.type_text("1\n")
    expect becomes_true(1s, () => scene_count(reader.stdout()) == 2)
    reader.type_text("quit\n")
    expect reader.wait_for_exit(1s) == 0
  })
}

test "a seed has to be a number" with scenarios {
  with_program(() => { expect run_command("--seed kite").exit_code == 2 })
}

// The epilogue's starred sentences, each joined up again.
fn credits_in(epilogue: Str) -> List<Text> {
  sentences = epilogue.words().list().join(" ").split_text("* ").list()
  sentences[1..].map(sentence => "{sentence.cut_text(".").0}.")
}

// Follows the same day apart from the output, and words each credit from the choice that was typed.
test "the printed epilogue credits what was typed, and visits who was met" (
  seed: u16,
  picks: List<Bool>,
) with scenarios {
  var day = Story(library.all, Int(seed)), input = "", expected = List<Text>()
  var families = Set<Text>()
  while day.current is some(turn) {
    for person in turn.casting.cast { families.add(person.home.family) }
    is_second = picks.get(expected.size) else break
    picked = if is_second { 1 } else { 0 }
    memory = turn.tell(turn.casting.scene.choices[picked].memory)
    expected.push("At {turn.hour.clock}, as {turn.casting.cast[0].called}, you {memory}.")
    input += "0\nkite\n{picked + 1}\n"
    day.decide(picked)
  }

  with_program(() => {
    output = run_command("--seed {seed}", input: input).stdout
    dusk = output.cut_text("--- Dusk ").1 else panic("every day ends at dusk")
    expect credits_in(dusk).sorted() == expected.sorted()
    for roof in Roof.all {
      expect dusk.count("\nThe {roof.family}") == if families.has(roof.family) { 1 } else { 0 }
    }
  })
}

test "looking around doesn't change the story" with scenarios {
  with_program(() => {
    hasty = run_command("--seed 3", input: "2\n".repeat(9)).stdout
    curious = run_command("--seed 3", input: "who\nmap\nstory\nhelp\n2\n".repeat(9)).stdout
    expect curious.cut_text("--- Dusk ").1 == hasty.cut_text("--- Dusk ").1
    for aside in ["\nOn the ", "North is at the top", "skip to dusk"] {
      expect curious.count(aside) == 9 and not hasty.contains(aside)
    }
  })
}

test "`--answers` needs a seed, and one to nine numbers of choices" with scenarios {
  arguments = each(
    "--answers 12",
    "--seed 14 --answers 123",
    "--seed 14 --answers 102",
    "--seed 14 --answers 1211212211",
    "--seed 14 --answers one",
    "--seed 14 --answers -1",
    "--seed 14 --answers=",
    "--seed 14 --answers",
    "--answers --seed 14",
  )
  with_program(() => {
    refused = run_command(arguments, input: "1\n")
    expect refused.exit_code == 2 and refused.stdout == "" and refused.stderr.contains("--answers")
  })
}

test "the place that `story` prints leads to the same point" (seed: Int) with scenarios {
  with_program(() => {
    rest = "story\nwho\nmap\n"
    typed = run_command("--seed {seed}", input: "2\n1\n2\n2\n" + rest).stdout
    place = typed.cut_text("To find your place again,\nrun with ").1 else panic("it's printed")
    resumed = run_command(place.cut('.').0, input: rest).stdout
    expect from_last_scene(resumed) == from_last_scene(typed)
  })
}

test "quitting is like ending the input, and nothing after it is read" with scenarios {
  with_program(() => {
    expect run_command("--seed 5", input: "2\nquit\n1\n") == run_command("--seed 5", input: "2\n")
  })
}

test "a day that Ctrl-C breaks off has shown its seed, and has no epilogue" with scenarios {
  with_program(() => {
    reader = start_command("--seed 373")
    expect becomes_true(1s, () => reader.stdout().contains("Type 1 or 2"))
    reader.signal(:int)
    expect reader.wait_for_exit(1s) == 130
    expect reader.stdout().lines()[1..4]
      == ["", "(To come back to this day, run with --seed 373.)", ""]
    expect not reader.stdout().contains("--- Dusk")
  })
}

test "a new day that's killed at any question can be replayed from what it showed" with scenarios {
  (decision_count, has_piped_output) = (each(0..9), each(false, true))
  input = "2\n".repeat(decision_count)
  with_program(() => {
    reader = start_command("", has_piped_output: has_piped_output)
    reader.type_text(input)
    expect becomes_true(1s, () => reader.stdout().count("Type 1 or 2") == decision_count + 1)
    reader.signal(:kill)

    shown = reader.stdout()
    expect shown.contains("--seed ")
    seed = (shown.cut_text("--seed ").1 else panic("it names the seed")).cut('.').0
    expect run_command("--seed {seed}", input: input).stdout.starts_with(shown)
  })
}

test "a day from `--answers` opens with its decisions, and no prologue" with scenarios {
  with_program(() => {
    told = run_command("--seed 17 --answers 212", input: "back\nstory\n1\nquit\n").stdout
    expect told.starts_with("""
      --- FOLLOW THE CUT KITE ------------------------------------------------------

      (To come back to this day, run with --seed 17.)

        * At nine o'clock, as Tuli, you apologized to Rupaben for cheering in your
          own language.
        * At ten o'clock, as Joel, you showed Stellaben the letter offering you a
          job with a ship's band out of Kochi.
        * At eleven o'clock, as Dineshbhai, you enlisted Tuli in the war against the
          next lane.

      --- Noon: Pull or Slack
      """)
    expect told.contains("they're attacking us!\"\n     (tried)\n\n{question}")
    expect told.contains("\nrun with --seed 17 --answers 21.\n")
    expect told.ends_with("\nrun with --seed 17 --answers 211.\n")
  })
}
