// Compares all that the program prints with the model in transcript.tests.
import server/scenarios { run_command }
import ../hours { Hour }
import ../transcript { Aside, Line }
import ./program { with_program }

fn expect_transcript(seed: Int, lines: [Line], given: Str = "") {
  place = if given == "" { "--seed {seed}" } else { "--seed {seed} --answers {given}" }
  day = run_command(place, input: transcript.typed(lines))
  expect day.exit_code == 0 and day.stderr == ""
  (printed, expected) = (transcript.blocks(day.stdout), transcript.expected(seed, given, lines))
  for at, block in expected { expect printed.get(at) == block }
  expect printed.size == expected.size
}

fn looks(asides: [Aside]) -> List<Line> { asides.map(aside => Line.look(aside)) }

// Each scene gets an answer, so these days reach later hours than a list of any lines would.
test "every word that's printed matches the story, whatever is typed" (
  seed: Int,
  scenes: List<(List<Aside>, Bool)>,
) with scenarios {
  lines = scenes.flat_map(((asides, is_second)) => looks(asides) + [Line.choose(is_second)])
  with_program(() => expect_transcript(seed, lines))
}

test "every word matches if the reader looks at everything, and leaves at any hour" with scenarios {
  decision_count = each(0..=9)
  var lines = List<Line>()
  for at in 0..decision_count { lines += looks(Aside.all) + [Line.choose(at % 3 > 0)] }
  with_program(() => expect_transcript(decision_count, lines))
}

test "every word matches if the day starts from `--answers`, at any hour" with scenarios {
  given = "121121221"[..each(1..=9)]
  one_scene = looks(Aside.all) + [Line.choose(true)]
  with_program(() => expect_transcript(2027, one_scene + one_scene + one_scene, given))
}

test "every word matches, however the reader goes back and forth" (
  seed: Int,
  given: List<Bool>,
  lines: List<Line>,
) with scenarios {
  digits = given.first_items(9).map(is_second => if is_second { "2" } else { "1" }).join("")
  with_program(() => expect_transcript(seed, lines, digits))
}

test "every word matches if the reader goes back from any hour to any other" with scenarios {
  (given, hour) = ("121121221"[..each(0..=9)], each(Hour.all))
  afterward: List<Line> = [:choose(true), :back(none), :choose(false)]
  lines = [Line.back(hour)] + looks(Aside.all) + afterward
  with_program(() => expect_transcript(373, lines, given))
}

test "every word matches if the reader changes one decision, and goes forward" (
  seed: Int,
  hour: Hour,
) with scenarios {
  given = "121121221"
  was_second = given[Int(hour)] == '2'
  changing: List<Line> = [:back(hour), :choose(not was_second), :forward, :look(:story)]
  restoring: List<Line> = [:back(hour), :choose(was_second), :forward]
  carrying_on: List<Line> = [:choose(true), :forward, :back(none), :forward]
  lines = changing + each(restoring, carrying_on + restoring)
  with_program(() => expect_transcript(seed, lines, given))
}

test "every word matches, whatever slips are made at dusk" (
  slips: List<Aside>,
  hour: Hour,
  lines: List<Line>,
) with scenarios {
  at_dusk = looks(slips) + [Line.forward]
  there_and_back = at_dusk + [Line.back(hour), Line.forward] + at_dusk
  with_program(() => expect_transcript(14, there_and_back + lines, "121121221"))
}
