// Compares all that the program prints with the model in transcript.tests.
import server/scenarios { run_command }
import ../hours { Hour }
import ../transcript { Answer, Aside, Line, lines_of }
import ./program { with_program }

fn expect_transcript(seed: Int, lines: [Line], given: Str = "") {
  place = if given == "" { "--seed {seed}" } else { "--seed {seed} --answers {given}" }
  day = run_command(place, input: transcript.typed(lines))
  expect day.exit_code == 0 and day.stderr == ""
  (printed, expected) = (transcript.blocks(day.stdout), transcript.expected(seed, given, lines))
  for at, block in expected { expect printed.get(at) == block }
  expect printed.size == expected.size
}

test "every word that's printed matches the story, whatever is typed" (
  seed: Int,
  answers: List<Answer>,
) with scenarios {
  with_program(() => expect_transcript(seed, lines_of(answers)))
}

test "every word matches if the reader looks at everything, and leaves at any hour" with scenarios {
  decision_count = each(0..=9)
  answers =
    List.filled_by(decision_count, at => Answer { asides: Aside.all, is_second: at % 3 > 0 })
  with_program(() => expect_transcript(decision_count, lines_of(answers)))
}

test "every word matches if the day starts from `--answers`, at any hour" with scenarios {
  given = "121121221"[..each(1..=9)]
  answers = List.filled(3, Answer { asides: Aside.all, is_second: true })
  with_program(() => expect_transcript(2027, lines_of(answers), given))
}

test "every word matches, however the reader goes back and forth" (
  seed: Int,
  given: List<Bool>,
  lines: List<Line>,
) with scenarios {
  digits = given.first_items(9).map(is_second => if is_second { "2" } else { "1" }).join("")
  with_program(() => expect_transcript(seed, lines, digits))
}

test "every word matches if the reader goes back from any hour to any other" with scenarios {
  (given, hour) = ("121121221"[..each(0..=9)], each(Hour.all))
  looks = Aside.all.map(aside => Line.look(aside))
  lines = [Line.back(hour)] + looks + [Line.choose(true), Line.back(none), Line.choose(false)]
  with_program(() => expect_transcript(373, lines, given))
}

test "every word matches if the reader changes one decision, and goes forward" (
  seed: Int,
  hour: Hour,
) with scenarios {
  given = "121121221"
  was_second = given[Int(hour)] == '2'
  changing: List<Line> = [:back(hour), :choose(not was_second), :forward, :look(:story)]
  restoring: List<Line> = [:back(hour), :choose(was_second), :forward]
  carrying_on: List<Line> = [:choose(true), :forward, :back(none), :forward]
  lines = changing + each(restoring, carrying_on + restoring)
  with_program(() => expect_transcript(seed, lines, given))
}

test "every word matches, whatever slips are made at dusk" (
  slips: List<Aside>,
  hour: Hour,
  lines: List<Line>,
) with scenarios {
  at_dusk = slips.map(aside => Line.look(aside)) + [Line.forward]
  there_and_back = at_dusk + [Line.back(hour), Line.forward] + at_dusk
  with_program(() => expect_transcript(14, there_and_back + lines, "121121221"))
}
