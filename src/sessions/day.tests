// A day that's played straight through, from its first question to its epilogue.
import server/scenarios { becomes_true, run_command, start_command }
import ../library
import ../roofs { Roof }
import ../story { Story }
import ./program { question, scene_count, typing, with_program }

test "a day has nine scenes, and the same seed tells it the same way" with scenarios {
  with_program(() => {
    day = run_command("--seed 7", input: typing("111111111"))
    expect day.exit_code == 0 and day.stderr == ""
    expect scene_count(day.stdout) == 9
    expect run_command("--seed 7", input: typing("111111111")) == day
    expect run_command("--seed 8", input: typing("111111111")) != day
    expect run_command("--seed 7", input: typing("222222222")) != day
  })
}

test "the story waits for a choice, and asks again after anything else" with scenarios {
  with_program(() => {
    reader = start_command("--seed 1")
    expect becomes_true(1s, () => reader.stdout().count("Type 1 or 2") == 1)
    reader.type_text("7\n")
    expect becomes_true(1s, () => reader.stdout().count("Type 1 or 2") == 2)
    expect scene_count(reader.stdout()) == 1
    reader.type_text("1\n")
    expect becomes_true(1s, () => scene_count(reader.stdout()) == 2)
    reader.type_text("quit\n")
    expect reader.wait_for_exit(1s) == 0
  })
}

test "an empty line is only a slip in a scene, and an answer needn't end neatly" with scenarios {
  with_program(() => {
    day = run_command("--seed 1", input: "0\n3\n\n1 2\nstory noon\nW\nm\n?\n 2 \r\n1")
    expect day.stdout.contains(question.repeat(6) + "\nOn the Macwan roof: ")
    expect day.exit_code == 0 and day.stdout.ends_with("\nrun with --seed 1 --answers 21.\n")
  })
}

test "looking around doesn't change the story" with scenarios {
  with_program(() => {
    hasty = run_command("--seed 3", input: typing("222222222")).stdout
    curious = run_command("--seed 3", input: "who\nmap\nstory\nhelp\n2\n".repeat(9)).stdout
    expect curious.cut_text("--- Dusk ").1 == hasty.cut_text("--- Dusk ").1
    for aside in ["\nOn the ", "North is at the top", "skip to dusk"] {
      expect curious.count(aside) == 9 and not hasty.contains(aside)
    }
  })
}

test "quitting is like ending the input, and nothing after it is read" with scenarios {
  with_program(() => {
    expect run_command("--seed 5", input: "2\nquit\n1\n") == run_command("--seed 5", input: "2\n")
  })
}

// The epilogue's starred sentences, each joined up again.
fn credits_in(epilogue: Str) -> List<Text> {
  sentences = epilogue.words().list().join(" ").split_text("* ").list()
  sentences[1..].map(sentence => "{sentence.cut_text(".").0}.")
}

// Follows the same day apart from the output, and words each credit from the choice that was typed.
test "the printed epilogue credits what was typed, and visits who was met" (
  seed: u16,
  picks: List<Bool>,
) with scenarios {
  var day = Story(library.all, Int(seed)), input = "", expected = List<Text>()
  var families = Set<Text>()
  while day.current is some(turn) {
    for person in turn.casting.cast { families.add(person.home.family) }
    is_second = picks.get(expected.size) else break
    picked = if is_second { 1 } else { 0 }
    memory = turn.tell(turn.casting.scene.choices[picked].memory)
    expected.push("At {turn.hour.clock}, as {turn.casting.cast[0].called}, you {memory}.")
    input += "0\nkite\n{picked + 1}\n"
    day.decide(picked)
  }

  with_program(() => {
    output = run_command("--seed {seed}", input: input).stdout
    dusk = output.cut_text("--- Dusk ").1 else panic("every day ends at dusk")
    expect credits_in(dusk).sorted() == expected.sorted()
    for roof in Roof.all {
      expect dusk.count("\nThe {roof.family}") == if families.has(roof.family) { 1 } else { 0 }
    }
  })
}
