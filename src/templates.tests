// Checks that every template in the library and in feelings.stet can be filled.
import ./consequences { apply }
import ./feelings { Fact, Feeling }
import ./helpers { stand_ins, turn_with }
import ./library
import ./narration
import ./scenes { Scene }
import ./turns { Decision }

// Whether a template can be filled depends only on which parts its facts have.
data Shape { feeling: Feeling, has_target: Bool, has_matter: Bool }

fn shape_of(fact: Fact) -> Shape {
  Shape { feeling: fact.feeling, has_target: fact.toward is not none, has_matter: fact.about != "" }
}

// Every way to ground the scene in these facts, each lent to the stand-in whose role calls for it.
fn groundings(scene: Scene, facts: [Fact]) -> List<List<Fact>> {
  var ways: List<List<Fact>> = [[]]
  for at, conditions in scene.roles {
    for condition in conditions {
      :has(feeling) | :has_for(feeling, _) = condition else continue
      matching = facts.filter(fact => fact.feeling == feeling)
      ways = ways.flat_map(way => matching.map(fact => way + [Fact { ..fact, who: stand_ins[at] }]))
    }
  }

  ways
}

// Tells the scene and each of its choices, and returns the facts that they can bring about.
fn tell_every_way(scene: Scene, grounds: [Fact]) -> List<Fact> {
  turn = turn_with(stand_ins.first_items(scene.roles.size), grounds, scene)
  var told = narration.scene(turn, []), brought = List<Fact>()
  for picked, choice in scene.choices {
    decision = Decision { turn, picked }
    told += narration.aftermath(decision, none) + [narration.recollection(decision)]
    for change in choice.changes {
      var facts = List<Fact>()
      apply(change, turn, 0, edit facts)
      brought += facts.map(fact => Fact { ..fact, cause: none })
    }
  }

  expect told.all(line => not line.contains("<") and not line.contains(">"))
  brought
}

// Sampled days could miss the one path on which a feeling has lost its matter. This follows every
// path, until no new shape of fact turns up. A slot that can't be filled panics.
test "every template can be filled, however the feelings behind it came about" {
  var samples = Map.of(feelings.at_dawn, fact => (shape_of(fact), fact)), titles = Set<Text>()
  loop {
    known = samples.values()
    for scene in library.all {
      for grounds in groundings(scene, known) {
        titles.add(scene.title)
        for fact in tell_every_way(scene, grounds) { samples[shape_of(fact)] = fact }
      }
    }

    if samples.size == known.size { break }
  }

  for _, fact in samples {
    expect not narration.state_of(fact).contains("<")
    if fact.has_other_side() { expect not narration.other_side_of(fact).contains("<") }
  }

  expect titles.size == library.all.size
  expect Set.of(samples.values().map(fact => fact.feeling)).size == Feeling.all.size
}
