// The question that follows a whole day's epilogue.
import server/scenarios { becomes_true, run_command, start_command }
import ./program { dusk_question, reply, scene_count, typing, winding_in, with_program }

test "dusk waits for the reader, and a day that goes on again gets a new one" with scenarios {
  with_program(() => {
    reader = start_command("--seed 14", has_piped_output: each(false, true))
    reader.type_text(typing("111111111"))
    expect becomes_true(1s, () => reader.stdout().ends_with("111111111.\n\n" + dusk_question))
    reader.type_text("back\n2\n")
    expect becomes_true(1s, () => reader.stdout().ends_with("111111112.\n\n" + dusk_question))
    expect reader.stdout().count("--- Dusk ") == 2
    reader.type_text("\n")
    expect reader.wait_for_exit(1s) == 0
  })
}

test "nine answers lead to dusk, where five o'clock can be chosen again" with scenarios {
  with_program(() => {
    input = "story\nback dusk\nback five\n2\n1\nback\n"
    told = run_command("--seed 2027 --answers 121121221", input: input).stdout
    expect told.contains("than you had planned.\n\n--- Dusk ") and told.count("--- Dusk ") == 2
    expect told.count("\nrun with --seed 2027 --answers 121121221.\n\n{dusk_question}") == 2
    refusal = "You can go back to nine, ten, eleven, noon, one, two, three, four or five."
    expect told.contains(reply(refusal, dusk_question) + winding_in("five o'clock"))
    expect told.count("you wrote to Joel on the kite") == 1 and scene_count(told) == 1
    expect told.ends_with("\nrun with --seed 2027 --answers 121121222.\n\n{dusk_question}")
  })
}

test "at dusk, an empty line, `quit` or digits finish, like the end of the input" with scenarios {
  line = each("", "  ", "\t\r", "quit", "QUIT", "  Q ", "1", "0", " 099999999999999999999999 ")
  with_program(() => {
    day = run_command("--seed 14 --answers 121121221", input: "{line}\nback\n")
    expect day.exit_code == 0 and day.stdout.ends_with(dusk_question)
    expect day == run_command("--seed 14 --answers 121121221")
  })
}

const dusk_slips: List<Text> = ["bakc", "help", "who", "map", "forward", "-1", "1 2"]

test "at dusk, a slip prints only the question again, and `quit` still finishes" with scenarios {
  slip = each(dusk_slips + ["f", "story noon", "backs", "quit now", "1x", "+1", "1.0", "૧"])
  with_program(() => {
    day = run_command("--seed 2027 --answers 121121221", input: "{slip}\n  Q \nstory\n")
    asked_once = run_command("--seed 2027 --answers 121121221").stdout
    expect day.exit_code == 0 and day.stderr == "" and day.stdout == asked_once + dusk_question
  })
}

test "slips at dusk lose no mark, and nothing that `forward` can put back" with scenarios {
  with_program(() => {
    input = dusk_slips.join("\n") + "\nback\n2\nbakc\nb\nf\nb\n1\n  \nstory\n"
    day = run_command("--seed 14 --answers 111111111", input: input)
    expect day.stdout.contains(
      "111111111.\n\n{dusk_question.repeat(8)}{winding_in("five o'clock")}"
    )
    expect day.stdout.contains(
      "111111112.\n\n{dusk_question.repeat(2)}{winding_in("five o'clock")}"
    )
    expect day.stdout.count("\n  1. Put it down. (tried)\n  2. Keep it. It's yours. (tried)\n") == 2
    expect day.stdout.count("\nrun with --seed 14 --answers 111111112.\n") == 2
    expect day.exit_code == 0 and day.stdout.ends_with("111111111.\n\n" + dusk_question)
  })
}

test "a day that's cut short asks nothing, even if it has had a dusk before" with scenarios {
  input = each("back\nquit\nback\n", "back\n")
  with_program(() => {
    told = run_command("--seed 14 --answers 121121221", input: input).stdout
    expect told.ends_with("run with --seed 14 --answers 12112122.\n")
    expect told.count(dusk_question) == 1
  })
}
