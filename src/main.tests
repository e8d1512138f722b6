// These tests run the real main on a simulated machine.
import server/scenarios { becomes_true, run_command, start_command }

fn with_program(scene: fn()) { scenarios.run(main, autostart: false, scene) }

fn scene_count(output: Str) -> Int {
  output.lines().count(line => line.starts_with("--- ") and line.contains(": "))
}

test "a day has nine scenes, and the same seed tells it the same way" with scenarios {
  with_program(() => {
    day = run_command("--seed 7", input: "1\n".repeat(9))
    expect day.exit_code == 0 and day.stderr == ""
    expect scene_count(day.stdout) == 9
    expect run_command("--seed 7", input: "1\n".repeat(9)) == day
    expect run_command("--seed 8", input: "1\n".repeat(9)) != day
    expect run_command("--seed 7", input: "2\n".repeat(9)) != day
  })
}

test "a day without a seed says how to replay it" with scenarios {
  with_program(() => {
    day = run_command("", input: "2\n1\n")
    seed = day.stdout.cut_text("--seed ").1 else panic("the last line names the seed")
    expect run_command("--seed {seed.trim_suffix(".\n")}", input: "2\n1\n") == day
  })
}

test "the story waits for a choice, and asks again after anything else" with scenarios {
  with_program(() => {
    reader = start_command("--seed 1")
    expect becomes_true(1s, () => reader.stdout().count("Type 1 or 2") == 1)
    reader.type_text("7\n")
    expect becomes_true(1s, () => reader.stdout().count("Type 1 or 2") == 2)
    expect scene_count(reader.stdout()) == 1
    reader.type_text("1\n")
    expect becomes_true(1s, () => scene_count(reader.stdout()) == 2)
    reader.type_text("quit\n")
    expect reader.wait_for_exit(1s) == 0
  })
}

test "a seed has to be a number" with scenarios {
  with_program(() => { expect run_command("--seed kite").exit_code == 2 })
}
