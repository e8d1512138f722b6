import ./helpers { scene_for }

test "the kite goes downwind from roof to roof, for one decision an hour" (seed: Int) {
  var story = Story([scene_for([[]])], seed), last: Turn? = none
  for hour in Hour.all {
    turn = copy story.current else panic("it isn't dusk yet")
    expect turn.hour == hour and turn.wind.carries(turn.from, turn.casting.roof)
    if last is some(before) {
      expect turn.from == before.casting.roof and turn.casting.lead() != before.casting.lead()
    }

    story.decide(Int(hour) % 2)
    last = turn
  }

  expect story.current is none
  expect story.decisions.map(decision => decision.picked) == [0, 1, 0, 1, 0, 1, 0, 1, 0]
}

test "only the choice that was picked takes effect" (seed: Int) {
  var scene = scene_for([[]])
  scene.choices[0].changes = [:gains(:lead, :in_debt)]
  scene.choices[1].changes = [:gains(:lead, :venture)]
  var story = Story([scene], seed)
  story.decide(1)
  expect story.neighborhood.facts.filter(fact => fact.cause is not none)
    == [Fact { who: story.decisions[0].turn.casting.lead(), feeling: :venture, cause: 0 }]
}
