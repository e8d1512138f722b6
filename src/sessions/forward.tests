// `forward`. Like those of `back`, these tests quote the owner's examples exactly.
import server/scenarios { run_command }
import ../prose
import ./program {
  dusk_question, from_last_scene, question, reply, scene_count, typing, winding_in, with_program,
}

const nothing_ahead = "There's nothing to go forward to."

// From one question to the start of the heading that `forward` comes to.
fn letting_out(clock: Str, bullets: Str) -> Text {
  "{question}\nYou let out the string, and it's {clock}.\n\n{bullets}\n\n"
    + "--- {prose.capitalized(clock)}"
}

test "there's nothing to go forward to until a decision is taken back" with scenarios {
  with_program(() => {
    told = run_command("--seed 14", input: "forward\n1\nf\nhelp\nquit\n").stdout
    expect told.count(reply(nothing_ahead)) == 2 and scene_count(told) == 2
    expect told.ends_with("\nrun with --seed 14 --answers 1.\n")
  })
}

test "`forward` undoes a slip, but not with more words after it" with scenarios {
  with_program(() => {
    input = "back ten\nforward noon\n  FORWARD \nforward\nstory\nquit\n"
    told = run_command("--seed 373 --answers 111", input: input).stdout
    expect told.contains(
      question
        + letting_out(
          "noon",
          """
              * At ten o'clock, as Kanukaka, you bound up Yusufchacha's hand, and
                swallowed your speech about the kite match of 1987.
              * At eleven o'clock, as Kinjal, you said yes to Viraj.
            """,
        )
        + ": The Other Half "
    )
    expect told.count(reply(nothing_ahead)) == 1
    expect told.count("\nrun with --seed 373 --answers 111.\n") == 2
  })
}

test "`forward` undoes several `back`s, and can itself be undone" with scenarios {
  with_program(() => {
    input = "b\nb\nb\n2\nF\nback noon\nf\nq\n"
    told = run_command("--seed 17 --answers 21211", input: input).stdout
    expect told.count(
      letting_out(
        "two o'clock",
        """
            * At noon, as Stellaben, you gave Joel your blessing to go.
            * At one o'clock, as Mitali, you showed Hansaben your plans for a singing
              school.
          """,
      ) + ": The Pigeon "
    ) == 2
    expect told.ends_with("\nrun with --seed 17 --answers 21211.\n")
  })
}

test "`back ten`, a new answer and `forward` keep the rest" with scenarios {
  with_program(() => {
    input = "back ten\n2\nforward\nstory\nback\nquit\n"
    told = run_command("--seed 24 --answers 2111", input: input).stdout
    expect told.contains(
      letting_out(
        "one o'clock",
        """
            * At eleven o'clock, as Chintu, you asked Mitali about home, and listened.
            * At noon, as Tirth, you made Sana dance on the water tank.
          """,
      ) + ": The Old Champion "
    )
    expect told.contains("\nrun with --seed 24 --answers 2211.\n\n" + question + winding_in("noon"))
    expect told.contains("\n  1. A bet is a bet. (tried)\n")
    expect told.ends_with("\nrun with --seed 24 --answers 221.\n")
  })
}

test "of two decisions at one hour, `forward` uses the one taken back last" with scenarios {
  with_program(() => {
    input = typing("12") + "back\n1\nback\nf\nstory\nquit\n"
    told = run_command("--seed 21", input: input).stdout
    bullet = "  * At ten o'clock, as Stellaben, you gave Josephbhai's reel to Neha."
    expect told.contains(letting_out("eleven o'clock", bullet) + ": Holding the Reel ")
    expect told.ends_with("\nrun with --seed 21 --answers 11.\n")
  })
}

test "`forward` answers no scene that the reader hasn't answered" with scenarios {
  with_program(() => {
    told = run_command("--seed 0 --answers 1111", input: "back nine\n2\nf\nf\nquit\n").stdout
    expect told.contains("You let out the string, and it's eleven o'clock.")
    expect from_last_scene(told).starts_with("--- Eleven o'clock: Crossed Strings ")
    expect from_last_scene(told).contains(reply(nothing_ahead))
    expect told.ends_with("\nrun with --seed 0 --answers 21.\n")
  })
}

test "`forward` can lead to dusk, and there it only asks again" with scenarios {
  with_program(() => {
    input = "back three\nforward\nforward\nstory\n"
    day = run_command("--seed 2027 --answers 121121221", input: input)
    expect day.stdout.contains(
      letting_out(
        "dusk",
        """
            * At three o'clock, as Bhavnaben, you talked to Rupaben about the wind, and
              let the rest lie.
            * At four o'clock, as Mitali, you laughed along at Rupaben, who had been
              good to you.
            * At five o'clock, as Hetal, you told Joel how you felt, rather more loudly
              than you had planned.
          """,
      )
    )
    expect day.exit_code == 0 and day.stdout.count(dusk_question) == 4
    expect day.stdout.contains(dusk_question.repeat(2) + "\n  * At nine o'clock, as Mitali, ")
    expect day.stdout.ends_with("\nrun with --seed 2027 --answers 121121221.\n\n{dusk_question}")
  })
}
