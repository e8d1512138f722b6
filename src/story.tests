import ./casting { castings }
import ./helpers { scene_for, stand_ins, turn_with }
import ./library
import ./narration

test "the kite goes downwind from roof to roof, for one decision an hour" (seed: Int) {
  var story = Story([scene_for([[]])], seed), last: Turn? = none
  for hour in Hour.all {
    turn = copy story.current else panic("it isn't dusk yet")
    expect turn.hour == hour and turn.wind.carries(turn.from, turn.casting.roof)
    if last is some(before) {
      expect turn.from == before.casting.roof and turn.casting.lead() != before.casting.lead()
    }

    story.decide(Int(hour) % 2)
    last = turn
  }

  expect story.current is none
  expect story.decisions.map(decision => decision.picked) == [0, 1, 0, 1, 0, 1, 0, 1, 0]
}

const wall = Fact { who: :mukesh, feeling: :resents, toward: :nilesh, about: "the wall" }
const jar = Fact { who: :mukesh, feeling: :resents, toward: :tuli, about: "the jar" }

// The facts after a change in a quarrel about the wall, which was the reader's fourth decision.
fn after(change: Change) -> List<Fact> {
  var facts: List<Fact> = [wall, jar]
  apply(change, turn_with([:mukesh, :nilesh], [wall]), 3, edit facts)
  facts
}

test "a choice ends only the feeling that the scene was about" {
  expect after(:ends(:lead, :resents)) == [jar]
  expect after(:ends(:other, :resents)) == [wall, jar]
}

test "a new feeling remembers its matter and the decision behind it" {
  expect after(:gains_for(:other, :grateful, :lead)) == [
    wall,
    jar,
    Fact { who: :nilesh, feeling: :grateful, toward: :mukesh, about: "the wall", cause: 3 },
  ]
  expect after(:gains(:lead, :in_debt))
    == [wall, jar, Fact { who: :mukesh, feeling: :in_debt, about: "the wall", cause: 3 }]
  expect after(:gains_about(:lead, :resents, :other, "<other.his> joke"))
    == [jar, Fact { ..wall, about: "his joke", cause: 3 }]
}

test "a feeling that turns into another keeps its target and its matter" {
  expect after(:turns(:lead, :resents, :unrepentant))
    == [jar, Fact { ..wall, feeling: :unrepentant, cause: 3 }]
}

test "only the choice that was picked takes effect" (seed: Int) {
  var scene = scene_for([[]])
  scene.choices[0].changes = [:gains(:lead, :in_debt)]
  scene.choices[1].changes = [:gains(:lead, :venture)]
  var story = Story([scene], seed)
  story.decide(1)
  expect story.neighborhood.facts.filter(fact => fact.cause is not none)
    == [Fact { who: story.decisions[0].turn.casting.lead(), feeling: :venture, cause: 0 }]
}

test "a peace ends a grudge between the same two people, and no other" {
  peace = Fact { who: :nilesh, feeling: :civil, toward: :mukesh, about: "the wall", cause: 3 }
  expect after(:gains_for(:other, :civil, :lead)) == [jar, peace]
  expect wall.replaces(peace) and not jar.replaces(peace)
}

test "any grudge and any peace end each other, whichever of the two people has them" {
  (who, toward) = each((Person.mukesh, Person.nilesh), (Person.nilesh, Person.mukesh))
  peace = Fact { who, feeling: each(:friends, :civil, :reconciled), toward }
  for feeling in Feeling.all {
    other = Fact { ..wall, feeling }
    is_grudge = feeling is :resents | :shamed | :feuding | :unrepentant | :forbidden
    is_guilt_between_friends = feeling is :guilty and peace.feeling is not :civil
    is_renewal = who == wall.who and feeling == peace.feeling
    should_replace = is_grudge or is_guilt_between_friends or is_renewal
    expect peace.replaces(other) == should_replace
    expect other.replaces(peace) == should_replace
  }
}

// Makes one choice in a scene of the real library, as if the kite had come to this cast.
fn choose(title: Str, cast: [Person], picked: Size, edit facts: List<Fact>) {
  scene = library.all.first_where(scene => scene.title == title) else panic("no such scene")
  var turn = turn_with(cast, scene: scene)
  turn.grounds = turn.casting.grounds(facts)
  for change in scene.choices[picked].changes { apply(change, turn, 3, edit facts) }
}

test "two people are cast as at peace once a grudge is put down, but not if it's kept" {
  is_kept = each(false, true)
  made_up = Fact { who: :rupa, feeling: :reconciled, toward: :bhavna, about: "the cooker" }
  var lane = Neighborhood { facts: [wall, made_up], visits: Map.of_pairs([(:mukesh, :shah)]) }
  choose("The Convert", [:mukesh, :rupa], if is_kept { 1 } else { 0 }, edit lane.facts)

  friendly = castings(scene_for([[:at_peace_with(:other)], []]), :shah, lane)
  expect friendly.any(option => option.cast == [:mukesh, :nilesh]) == not is_kept
}

test "children who make up over the pickle jar can look each other in the eye" {
  var facts = List<Fact>()
  choose("The Pickle Jar", [:tuli, :chintu, :rupa], 1, edit facts)
  choose("Ground Glass", [:chintu, :tuli], 0, edit facts)
  choose("The Other Half", [:tuli, :chintu], 0, edit facts)
  expect facts.map(narration.state_of)
    == ["Tuli and Chintu are sharing a reel, and telling the tale of the pickle jar as a joke."]
}

// The feelings whose summaries can be true of two people who are close. Read a new one's summary
// beside those of `friends` and `reconciled` before you add it here.
const fit_for_friends: List<Feeling> = [
  :grateful,
  :sweet_on,
  :friends,
  :disarmed,
  :civil,
  :reconciled,
  :asked,
  :written_to,
  :courting,
  :defiant,
  :patient,
  :torn,
  :held_back,
  :spoken_for,
  :teaching,
  :asked_for_money,
  :confiding,
  :sacrificing,
  :tempted,
  :partners,
  :charmed,
  :entrusted,
]

test "two people are never told to be close beside a feeling that says otherwise" {
  (who, toward) = each((Person.mukesh, Person.nilesh), (Person.nilesh, Person.mukesh))
  close = Fact { who, feeling: each(:friends, :reconciled), toward }
  other = Fact { ..wall, feeling: each(Feeling.all.filter(feeling => feeling.kind is not :hope)) }
  (older, fresh) = each((close, other), (other, close))

  var facts: List<Fact> = [older]
  stir_up(edit facts, fresh)
  is_renewal = close.who == other.who and close.feeling == other.feeling
  can_both_be_true = fit_for_friends.has(other.feeling) and not is_renewal
  expect facts == if can_both_be_true { [older, fresh] } else { [fresh] }
}

// Whether a template can be filled depends only on which parts its facts have.
data Shape { feeling: Feeling, has_target: Bool, has_matter: Bool }

fn shape_of(fact: Fact) -> Shape {
  Shape { feeling: fact.feeling, has_target: fact.toward is not none, has_matter: fact.about != "" }
}

// Every way to ground the scene in these facts, each lent to the stand-in whose role calls for it.
fn groundings(scene: Scene, facts: [Fact]) -> List<List<Fact>> {
  var ways: List<List<Fact>> = [[]]
  for at, conditions in scene.roles {
    for condition in conditions {
      :has(feeling) | :has_for(feeling, _) = condition else continue
      matching = facts.filter(fact => fact.feeling == feeling)
      ways = ways.flat_map(way => matching.map(fact => way + [Fact { ..fact, who: stand_ins[at] }]))
    }
  }

  ways
}

// Tells the scene and each of its choices, and returns the facts that they can bring about.
fn tell_every_way(scene: Scene, grounds: [Fact]) -> List<Fact> {
  turn = turn_with(stand_ins.first_items(scene.roles.size), grounds, scene)
  var told = narration.scene(turn, []), brought = List<Fact>()
  for picked, choice in scene.choices {
    decision = Decision { turn, picked }
    told += narration.aftermath(decision, none) + [narration.recollection(decision)]
    for change in choice.changes {
      var facts = List<Fact>()
      apply(change, turn, 0, edit facts)
      brought += facts.map(fact => Fact { ..fact, cause: none })
    }
  }

  expect told.all(line => not line.contains("<") and not line.contains(">"))
  brought
}

// Sampled days could miss the one path on which a feeling has lost its matter. This follows every
// path, until no new shape of fact turns up. A slot that can't be filled panics.
test "every template can be filled, however the feelings behind it came about" {
  var samples = Map.of(feelings.at_dawn, fact => (shape_of(fact), fact)), titles = Set<Text>()
  loop {
    known = samples.values()
    for scene in library.all {
      for grounds in groundings(scene, known) {
        titles.add(scene.title)
        for fact in tell_every_way(scene, grounds) { samples[shape_of(fact)] = fact }
      }
    }

    if samples.size == known.size { break }
  }

  for _, fact in samples {
    expect not narration.state_of(fact).contains("<")
    if fact.has_other_side() { expect not narration.other_side_of(fact).contains("<") }
  }

  expect titles.size == library.all.size
  expect Set.of(samples.values().map(fact => fact.feeling)).size == Feeling.all.size
}
