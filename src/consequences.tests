import ./casting { castings }
import ./helpers { scene_for, turn_with }
import ./library
import ./narration
import ./neighborhood { Neighborhood }

const wall = Fact { who: :mukesh, feeling: :resents, toward: :nilesh, about: "the wall" }
const jar = Fact { who: :mukesh, feeling: :resents, toward: :tuli, about: "the jar" }

// The facts after a change in a quarrel about the wall, which was the reader's fourth decision.
fn after(change: Change) -> List<Fact> {
  var facts: List<Fact> = [wall, jar]
  apply(change, turn_with([:mukesh, :nilesh], [wall]), 3, edit facts)
  facts
}

test "a choice ends only the feeling that the scene was about" {
  expect after(:ends(:lead, :resents)) == [jar]
  expect after(:ends(:other, :resents)) == [wall, jar]
}

test "a new feeling remembers its matter and the decision behind it" {
  expect after(:gains_for(:other, :grateful, :lead)) == [
    wall,
    jar,
    Fact { who: :nilesh, feeling: :grateful, toward: :mukesh, about: "the wall", cause: 3 },
  ]
  expect after(:gains(:lead, :in_debt))
    == [wall, jar, Fact { who: :mukesh, feeling: :in_debt, about: "the wall", cause: 3 }]
  expect after(:gains_about(:lead, :resents, :other, "<other.his> joke"))
    == [jar, Fact { ..wall, about: "his joke", cause: 3 }]
}

test "a feeling that turns into another keeps its target and its matter" {
  expect after(:turns(:lead, :resents, :unrepentant))
    == [jar, Fact { ..wall, feeling: :unrepentant, cause: 3 }]
}

test "a peace ends a grudge between the same two people, and no other" {
  peace = Fact { who: :nilesh, feeling: :civil, toward: :mukesh, about: "the wall", cause: 3 }
  expect after(:gains_for(:other, :civil, :lead)) == [jar, peace]
  expect wall.replaces(peace) and not jar.replaces(peace)
}

test "any grudge and any peace end each other, whichever of the two people has them" {
  (who, toward) = each((Person.mukesh, Person.nilesh), (Person.nilesh, Person.mukesh))
  peace = Fact { who, feeling: each(:friends, :civil, :reconciled), toward }
  for feeling in Feeling.all {
    other = Fact { ..wall, feeling }
    is_grudge = feeling is :resents | :shamed | :feuding | :unrepentant | :forbidden
    is_guilt_between_friends = feeling is :guilty and peace.feeling is not :civil
    is_renewal = who == wall.who and feeling == peace.feeling
    should_replace = is_grudge or is_guilt_between_friends or is_renewal
    expect peace.replaces(other) == should_replace
    expect other.replaces(peace) == should_replace
  }
}

// Makes one choice in a scene of the real library, as if the kite had come to this cast.
fn choose(title: Str, cast: [Person], picked: Size, edit facts: List<Fact>) {
  scene = library.all.first_where(scene => scene.title == title) else panic("no such scene")
  var turn = turn_with(cast, scene: scene)
  turn.grounds = turn.casting.grounds(facts)
  for change in scene.choices[picked].changes { apply(change, turn, 3, edit facts) }
}

test "two people are cast as at peace once a grudge is put down, but not if it's kept" {
  is_kept = each(false, true)
  made_up = Fact { who: :rupa, feeling: :reconciled, toward: :bhavna, about: "the cooker" }
  var lane = Neighborhood { facts: [wall, made_up], visits: Map.of_pairs([(:mukesh, :shah)]) }
  choose("The Convert", [:mukesh, :rupa], if is_kept { 1 } else { 0 }, edit lane.facts)

  friendly = castings(scene_for([[:at_peace_with(:other)], []]), :shah, lane)
  expect friendly.any(option => option.cast == [:mukesh, :nilesh]) == not is_kept
}

test "children who make up over the pickle jar can look each other in the eye" {
  var facts = List<Fact>()
  choose("The Pickle Jar", [:tuli, :chintu, :rupa], 1, edit facts)
  choose("Ground Glass", [:chintu, :tuli], 0, edit facts)
  choose("The Other Half", [:tuli, :chintu], 0, edit facts)
  expect facts.map(narration.state_of)
    == ["Tuli and Chintu are sharing a reel, and telling the tale of the pickle jar as a joke."]
}

// The feelings whose summaries can be true of two people who are close. Read a new one's summary
// beside those of `friends` and `reconciled` before you add it here.
const fit_for_friends: List<Feeling> = [
  :grateful,
  :sweet_on,
  :friends,
  :disarmed,
  :civil,
  :reconciled,
  :asked,
  :written_to,
  :courting,
  :defiant,
  :patient,
  :torn,
  :held_back,
  :spoken_for,
  :teaching,
  :asked_for_money,
  :confiding,
  :sacrificing,
  :tempted,
  :partners,
  :charmed,
  :entrusted,
]

test "two people are never told to be close beside a feeling that says otherwise" {
  (who, toward) = each((Person.mukesh, Person.nilesh), (Person.nilesh, Person.mukesh))
  close = Fact { who, feeling: each(:friends, :reconciled), toward }
  other = Fact { ..wall, feeling: each(Feeling.all.filter(feeling => feeling.kind is not :hope)) }
  (older, fresh) = each((close, other), (other, close))

  var facts: List<Fact> = [older]
  stir_up(edit facts, fresh)
  is_renewal = close.who == other.who and close.feeling == other.feeling
  can_both_be_true = fit_for_friends.has(other.feeling) and not is_renewal
  expect facts == if can_both_be_true { [older, fresh] } else { [fresh] }
}
