import ./helpers { turn_with }

fn joined(lines: [Text]) -> Text { lines.join(" ").words().list().join(" ") }

test "a scene introduces its cast, with portraits only for strangers" {
  earlier = Decision { turn: turn_with([:sana, :yusuf]), picked: 0 }
  expect introductions(turn_with([:sana, :tirth, :yusuf]), [earlier])
    == "You are Sana of the Mansuri house. You're visiting the Shah roof. With you is Tirth of "
      + "the Shah house, nine years old and a great reader of instructions. So is your "
      + "grandfather Yusufchacha."
}

test "a scene recalls the decision that it follows from, if there is one" {
  earlier = [Person.sana, :kanu].map(lead => Decision { turn: turn_with([lead]), picked: 0 })
  stirred_up = Fact { who: :rupa, feeling: :venture, cause: 1 }
  expect joined(scene(turn_with([:rupa], [stirred_up]), earlier))
    .contains("(At noon, as Kanukaka, you waited.)")
  expect not joined(scene(turn_with([:rupa]), earlier)).contains("(At")
}

test "a scene that follows from two decisions recalls the later one" {
  earlier = [Person.sana, :kanu].map(lead => Decision { turn: turn_with([lead]), picked: 0 })
  causes = each([0, 1], [1, 0])
  grounds = causes.map(cause => Fact { who: :rupa, feeling: :venture, cause })
  told = joined(scene(turn_with([:rupa], grounds), earlier))
  expect told.contains("(At noon, as Kanukaka, you waited.)") and told.count("(At") == 1
}

test "a child who has never cut a kite doesn't win fights at ten o'clock" {
  decision = Decision { turn: Turn { ..turn_with([:sana]), hour: :ten }, picked: 0 }
  expect not joined(aftermath(decision, none)).contains("wins two fights")
}

test "the reader is told of the wind that carries the kite, and of both roofs" {
  decision = Decision { turn: turn_with([:rupa]), picked: 0 }
  var next = Turn { ..turn_with([:kanu]), from: :shah, wind: :to_southeast }
  next.casting.roof = :soni
  told = joined(aftermath(decision, next))
  expect told.starts_with("You wait. The wind swings round, and blows toward the south-east.")
  expect told.ends_with("from the Shah roof to the Soni roof.")
  expect joined(aftermath(decision, none)).contains("The wind holds, blowing toward the east.")
}

test "the mark of a tried choice wraps with its label" {
  var turn = turn_with([:rupa])
  turn.casting.scene.choices[1].label = "Wait. ".repeat(12).trim_end()
  expect menu(turn, [1]) == ["  1. Wait.", "  2. " + "Wait. ".repeat(12).trim_end(), "     (tried)"]
  expect menu(turn, [0])[0] == "  1. Wait. (tried)"
}
