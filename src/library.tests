// Checks the scenes as data, and the days that are cast from them. clashes.tests checks their
// prose.
import codec
import random
import sha256
import ./casting { castings }
import ./epilogue
import ./helpers { stand_ins }
import ./narration
import ./prose
import ./roofs { Roof }
import ./scenes { Scene }
import ./story { Story }

// Plays a whole day with random choices. Telling it fills each template, which panics on a bad
// slot.
fn told_day(scenes: [Scene], seed: Int) -> Story {
  var day = Story(scenes, seed), reader = random.stream(seed, 1)
  while day.current is some(turn) {
    _ = narration.scene(turn, day.decisions)
    day.decide(reader.below(turn.casting.scene.choices.size))
    _ = narration.aftermath(day.decisions[day.decisions.size - 1], day.current)
    for fact in day.neighborhood.facts { _ = narration.state_of(fact) }
  }

  _ = epilogue.lines(day)
  day
}

// The memories of the wanted scenes' choices that no day reaches, in a few thousand tries.
fn untold_choices(wanted: [Scene], scenes: [Scene]) -> List<Text> {
  var untold = Set.of(wanted.flat_map(scene => scene.choices.map(choice => choice.memory)))
  for seed in 0..3000 {
    for decision in told_day(scenes, seed).decisions {
      _ = untold.swap_remove(decision.choice().memory)
    }

    if untold.is_empty() { break }
  }

  untold.keys()
}

// Each flight, scene, cast and decision of a day with random choices.
fn course_of(seed: Int) -> Text {
  var course = ""
  for decision in told_day(all, seed).decisions {
    (turn, casting) = (decision.turn, decision.turn.casting)
    course += "{turn.from} {turn.wind} {casting.roof} "
    course += "{casting.scene.title} {casting.cast} {decision.picked}\n"
  }

  course
}

test "scenes have different titles, and choices are remembered differently" {
  memories = all.flat_map(scene => scene.choices.map(choice => choice.memory))
  expect Set.of(all.map(scene => scene.title)).size == all.size
  expect Set.of(memories).size == memories.size
}

test "a memory is told as a single sentence" {
  for choice in all.flat_map(scene => scene.choices) {
    expect not prose.fill(choice.memory, stand_ins, "the jar").contains(".")
  }
}

test "there's a scene that anyone can play alone" {
  expect all.any(scene => scene.roles.size == 1 and scene.roles[0].is_empty())
}

test "a choice only ends or turns a feeling that its role was cast for" {
  for scene in all {
    for change in scene.choices.flat_map(choice => choice.changes) {
      :ends(role, feeling) | :turns(role, feeling, _) = change else continue
      expect scene.roles[Int(role)].any(condition => {
        condition is :has(wanted) | :has_for(wanted, _) and wanted == feeling
      })
    }
  }
}

// Dusk visits only the houses of a scene's cast, so it couldn't tell anyone else's share.
test "a choice only brings about a shared feeling between two people in its scene" {
  for change in all.flat_map(scene => scene.choices).flat_map(choice => choice.changes) {
    (feeling, is_within_cast) = match change {
      :ends(_, _) => continue
      :turns(_, _, gained) | :gains(_, gained) => (gained, false)
      :gains_for(role, gained, target) | :gains_about(role, gained, target, _) =>
        (gained, role != target)
    }

    if feeling is :friends | :feuding | :civil | :reconciled | :courting | :patient | :partners {
      expect is_within_cast
    }
  }
}

test "every choice of every scene comes up on some day, and can be told" {
  set_time_limit(120s)
  expect untold_choices(all.filter(scene => not scene.is_last_resort), all) == []

  // A last resort is hardly ever needed, so it gets days with nothing else to play.
  last_resorts = all.filter(scene => scene.is_last_resort)
  expect untold_choices(last_resorts, last_resorts) == []
}

test "days don't repeat a scene, and at least half of all scenes follow from earlier choices" {
  set_time_limit(120s)
  var continuations = 0
  for seed in 0..200 {
    turns = told_day(all, seed).turns()
    expect Set.of(turns.map(turn => turn.casting.scene.title)).size == 9
    continuations += turns.count(turn => turn.grounds.any(fact => fact.cause is not none))
  }

  expect continuations >= 200 * 9 / 2
}

test "no day ends with two people both at peace and at war, or anyone both going and staying" {
  set_time_limit(120s)
  for seed in 0..400 {
    facts = told_day(all, seed).neighborhood.facts
    for fact in facts {
      if fact.feeling is :friends | :civil | :reconciled and fact.toward is some(other) {
        expect not facts.any(grudge => {
          grudge.feeling.kind is :grudge and grudge.involves(fact.who) and grudge.involves(other)
        })
      }

      if fact.feeling is :staying {
        expect not facts.any(plan => {
          plan.who == fact.who and plan.feeling is :leaving | :going | :bolting | :spoken_for
        })
      }
    }
  }
}

// The spec's rules again, checked on real days by code of the test's own.
test "on any day, the cast is on the roof, the kite goes downwind, and each lead decides once" (
  seed: Int,
  picks: [Bool; 9],
) {
  var day = Story(all, seed), kite: Roof? = none
  for hour, is_second in picks {
    turn = copy day.current else panic("it isn't dusk yet")
    (cast, roof) = (turn.casting.cast, turn.casting.roof)
    expect Set.of(cast).size == turn.casting.scene.roles.size
    expect cast.all(person => (day.neighborhood.visits.get(person) else person.home) == roof)

    expect kite is none or kite == turn.from
    (east, north) = (roof.east - turn.from.east, roof.north - turn.from.north)
    expect east * turn.wind.east + north * turn.wind.north > 0

    day.decide(if is_second { 1 } else { 0 })
    expect day.decisions.size == hour + 1 and day.decisions[hour].turn.casting.lead() == cast[0]
    kite = roof
  }

  expect day.current is none
}

test "on any day, a chance to continue a choice is taken, on whichever roof downwind it is" (
  seed: Int,
  picks: [Bool; 8],
) {
  var day = Story(all, seed)
  for is_second in picks {
    day.decide(if is_second { 1 } else { 0 })
    turn = day.current else panic("it isn't dusk yet")
    if turn.grounds.any(fact => fact.cause is not none) { continue }

    titles = day.decisions.map(decision => decision.turn.casting.scene.title)
    for scene in all {
      if titles.has(scene.title) { continue }
      for roof in Roof.all.filter(roof => turn.wind.carries(turn.from, roof)) {
        for option in castings(scene, roof, day.neighborhood) {
          expect option.grounds(day.neighborhood.facts).all(fact => fact.cause is none)
        }
      }
    }
  }
}

// Readers write their seeds down. The digest only has to change with a scene's title, roles or
// changes, or with how scenes are picked, and never with the telling.
test "a seed and its answers keep giving the same flights, scenes, casts and decisions" {
  set_time_limit(120s)
  var courses = ""
  for seed in -100..100 { courses += course_of(seed) }
  expect codec.hex(sha256.sha256(courses))
    == "f36c8de52b2b19a950f7c79e9d6525df7ec3162f987f379ccc7df5b20576ca69"
}
