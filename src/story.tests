import ./helpers { scene_for }

test "the kite goes downwind from roof to roof, for one decision an hour" (seed: Int) {
  var story = Story([scene_for([[]])], seed), last: Turn? = none
  for hour in Hour.all {
    turn = copy story.current else panic("it isn't dusk yet")
    expect turn.hour == hour and turn.wind.carries(turn.from, turn.casting.roof)
    if last is some(before) {
      expect turn.from == before.casting.roof and turn.casting.lead() != before.casting.lead()
    }

    story.decide(Int(hour) % 2)
    last = turn
  }

  expect story.current is none
  expect story.decisions.map(decision => decision.picked) == [0, 1, 0, 1, 0, 1, 0, 1, 0]
}

const wall = Fact { who: :mukesh, feeling: :resents, toward: :nilesh, about: "the wall" }
const jar = Fact { who: :mukesh, feeling: :resents, toward: :tuli, about: "the jar" }

// The facts after a change in a quarrel about the wall, which was the reader's fourth decision.
fn after(change: Change) -> List<Fact> {
  casting = Casting { scene: scene_for([[], []]), roof: :shah, cast: [:mukesh, :nilesh] }
  turn = Turn { hour: :noon, from: :desai, wind: :to_east, casting, grounds: [wall] }
  var facts: List<Fact> = [wall, jar]
  apply(change, turn, 3, edit facts)
  facts
}

test "a choice ends only the feeling that the scene was about" {
  expect after(:ends(:lead, :resents)) == [jar]
  expect after(:ends(:other, :resents)) == [wall, jar]
}

test "a new feeling remembers its matter and the decision behind it" {
  expect after(:gains_for(:other, :grateful, :lead)) == [
    wall,
    jar,
    Fact { who: :nilesh, feeling: :grateful, toward: :mukesh, about: "the wall", cause: 3 },
  ]
  expect after(:gains(:lead, :in_debt))
    == [wall, jar, Fact { who: :mukesh, feeling: :in_debt, about: "the wall", cause: 3 }]
  expect after(:gains_about(:lead, :resents, :other, "<other.his> joke"))
    == [jar, Fact { ..wall, about: "his joke", cause: 3 }]
}

test "only the choice that was picked takes effect" (seed: Int) {
  var scene = scene_for([[]])
  scene.choices[0].changes = [:gains(:lead, :in_debt)]
  scene.choices[1].changes = [:gains(:lead, :venture)]
  var story = Story([scene], seed)
  story.decide(1)
  expect story.neighborhood.facts.filter(fact => fact.cause is not none)
    == [Fact { who: story.decisions[0].turn.casting.lead(), feeling: :venture, cause: 0 }]
}

test "a peace ends a grudge between the same two people, and no other" {
  peace = Fact { who: :nilesh, feeling: :civil, toward: :mukesh, about: "the wall", cause: 3 }
  expect after(:gains_for(:other, :civil, :lead)) == [jar, peace]
  expect wall.replaces(peace) and not jar.replaces(peace)
}
