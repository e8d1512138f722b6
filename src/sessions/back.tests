// `story`, `back` and the marks on tried choices. The model doesn't see how lines are broken, so
// these tests quote the owner's examples exactly.
import server/scenarios { run_command }
import ./program { question, reply, typing, winding_in, with_program }

test "before any decision, there's no story, no going back and no place" with scenarios {
  with_program(() => {
    told = run_command("--seed -5", input: "back\nback noon\nstory\nhelp\nquit\n").stdout
    expect told.contains(question + "\nYou haven't decided anything yet.\n\n{question}".repeat(3))
    expect told.contains(reply("""
        a number  make that choice, and let the kite move on
        who       see who is on this roof, and what's on their minds
        map       see the roofs and the wind
        story     see your decisions so far
        back      undo your last decision, or go to an hour: back noon
        forward   put back the decisions that you took back
        quit      skip to dusk
      """))
    expect told.ends_with(
      "\n\nTo live this day again and choose differently,\nrun with --seed -5.\n"
    )
  })
}

test "a yes that's taken back is in neither `story` nor dusk" with scenarios {
  with_program(() => {
    told = run_command("--seed 373", input: typing("111") + "back\n2\nstory\nquit\n").stdout
    expect told.contains(question + winding_in("eleven o'clock") + "An Answer ")
    expect told.contains("\n  1. Ask him to hold your reel. (tried)\n")
      and told.count("(tried)") == 1
    place = "To find your place again,\nrun with --seed 373 --answers 112."
    expect told.contains(reply("""
        * At nine o'clock, as Viraj, you told Kinjal how you felt, rather more
          loudly than you had planned.
        * At ten o'clock, as Kanukaka, you bound up Yusufchacha's hand, and
          swallowed your speech about the kite match of 1987.
        * At eleven o'clock, as Kinjal, you gave Viraj an honest no.

      {place}
      """))
    expect told.ends_with("\nrun with --seed 373.\n\n{place}\n") and not told.contains("said yes")
  })
}

test "a `back` that leads nowhere lists the hours, and undone scenes weren't met" with scenarios {
  with_program(() => {
    input = "1\nback ten\n" + typing("212") + "back one\nback 2\n  B  To TEN \nwho\nmap\n"
    told = run_command("--seed 21", input: input).stdout
    expect told.contains(reply("You can go back to nine."))
    refusal = "\nYou can go back to nine, ten, eleven or noon.\n\n{question}"
    expect told.contains(question + refusal.repeat(2) + winding_in("ten o'clock") + "His Reel ")
    expect told.count("Neha, a\nlaw student") == 2
    expect told.contains("\nOn the Macwan roof: Stellaben, Joel and Neha.\n")
    expect told.contains("Today it belonged to Subir and Stellaben.")
    expect told.ends_with("\nrun with --seed 21 --answers 1.\n")
  })
}

test "given answers count as tried, and can all be taken back" with scenarios {
  with_program(() => {
    input = "1\nback eleven\n2\nb\n1\ns\nback nine\nq\n"
    told = run_command("--seed 373 --answers 111", input: input).stdout
    expect told.lines().filter(line => line.ends_with("(tried)")) == [
      "  1. Ask him to hold your reel. (tried)",
      "  1. Ask him to hold your reel. (tried)",
      "  2. Say no, as kindly as it can be said. (tried)",
      "  1. Tell the part that you leave out. (tried)",
      "  1. Say the sentence. (tried)",
    ]
    expect told.contains(
      "\nrun with --seed 373 --answers 111.\n\n" + question + winding_in("nine o'clock")
    )
    expect told.ends_with("choose differently,\nrun with --seed 373.\n")
  })
}
