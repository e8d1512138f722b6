import codec
import random
import sha256
import ./casting { castings }
import ./epilogue
import ./feelings { Feeling }
import ./narration
import ./people { Person }
import ./prose
import ./roofs { Roof }
import ./scenes { Choice, Role, Scene }
import ./story { Story }

test "scenes have different titles, and choices are remembered differently" {
  memories = all.flat_map(scene => scene.choices.map(choice => choice.memory))
  expect Set.of(all.map(scene => scene.title)).size == all.size
  expect Set.of(memories).size == memories.size
}

test "a memory is told as a single sentence" {
  for choice in all.flat_map(scene => scene.choices) {
    expect not prose.fill(choice.memory, [:sana, :kanu, :rupa], "the jar").contains(".")
  }
}

test "there's a scene that anyone can play alone" {
  expect all.any(scene => scene.roles.size == 1 and scene.roles[0].is_empty())
}

test "a choice only ends or turns a feeling that its role was cast for" {
  for scene in all {
    for change in scene.choices.flat_map(choice => choice.changes) {
      :ends(role, feeling) | :turns(role, feeling, _) = change else continue
      expect scene.roles[Int(role)].any(condition => {
        condition is :has(wanted) | :has_for(wanted, _) and wanted == feeling
      })
    }
  }
}

// Dusk visits only the houses of a scene's cast, so it couldn't tell anyone else's share.
test "a choice only brings about a shared feeling between two people in its scene" {
  for change in all.flat_map(scene => scene.choices).flat_map(choice => choice.changes) {
    (feeling, is_within_cast) = match change {
      :ends(_, _) => continue
      :turns(_, _, gained) | :gains(_, gained) => (gained, false)
      :gains_for(role, gained, target) | :gains_about(role, gained, target, _) =>
        (gained, role != target)
    }

    if feeling is :friends | :feuding | :civil | :reconciled | :courting | :patient | :partners {
      expect is_within_cast
    }
  }
}

// Plays a whole day with random choices. Telling it fills each template, which panics on a bad
// slot.
fn told_day(scenes: [Scene], seed: Int) -> Story {
  var day = Story(scenes, seed), reader = random.stream(seed, 1)
  while day.current is some(turn) {
    _ = narration.scene(turn, day.decisions)
    day.decide(reader.below(turn.casting.scene.choices.size))
    _ = narration.aftermath(day.decisions[day.decisions.size - 1], day.current)
    for fact in day.neighborhood.facts { _ = narration.state_of(fact) }
  }

  _ = epilogue.lines(day)
  day
}

// The memories of the wanted scenes' choices that no day reaches, in a few thousand tries.
fn untold_choices(wanted: [Scene], scenes: [Scene]) -> List<Text> {
  var untold = Set.of(wanted.flat_map(scene => scene.choices.map(choice => choice.memory)))
  for seed in 0..3000 {
    for decision in told_day(scenes, seed).decisions {
      _ = untold.swap_remove(decision.choice().memory)
    }

    if untold.is_empty() { break }
  }

  untold.keys()
}

test "every choice of every scene comes up on some day, and can be told" {
  set_time_limit(120s)
  expect untold_choices(all.filter(scene => not scene.is_last_resort), all) == []

  // A last resort is hardly ever needed, so it gets days with nothing else to play.
  last_resorts = all.filter(scene => scene.is_last_resort)
  expect untold_choices(last_resorts, last_resorts) == []
}

test "days don't repeat a scene, and at least half of all scenes follow from earlier choices" {
  set_time_limit(120s)
  var continuations = 0
  for seed in 0..200 {
    turns = told_day(all, seed).turns()
    expect Set.of(turns.map(turn => turn.casting.scene.title)).size == 9
    continuations += turns.count(turn => turn.grounds.any(fact => fact.cause is not none))
  }

  expect continuations >= 200 * 9 / 2
}

test "no day ends with two people both at peace and at war, or anyone both going and staying" {
  set_time_limit(120s)
  for seed in 0..400 {
    facts = told_day(all, seed).neighborhood.facts
    for fact in facts {
      if fact.feeling is :friends | :civil | :reconciled and fact.toward is some(other) {
        expect not facts.any(grudge => {
          grudge.feeling.kind is :grudge and grudge.involves(fact.who) and grudge.involves(other)
        })
      }

      if fact.feeling is :staying {
        expect not facts.any(plan => {
          plan.who == fact.who and plan.feeling is :leaving | :going | :bolting | :spoken_for
        })
      }
    }
  }
}

// The spec's rules again, checked on real days by code of the test's own.
test "on any day, the cast is on the roof, the kite goes downwind, and each lead decides once" (
  seed: Int,
  picks: [Bool; 9],
) {
  var day = Story(all, seed), kite: Roof? = none
  for hour, is_second in picks {
    turn = copy day.current else panic("it isn't dusk yet")
    (cast, roof) = (turn.casting.cast, turn.casting.roof)
    expect Set.of(cast).size == turn.casting.scene.roles.size
    expect cast.all(person => (day.neighborhood.visits.get(person) else person.home) == roof)

    expect kite is none or kite == turn.from
    (east, north) = (roof.east - turn.from.east, roof.north - turn.from.north)
    expect east * turn.wind.east + north * turn.wind.north > 0

    day.decide(if is_second { 1 } else { 0 })
    expect day.decisions.size == hour + 1 and day.decisions[hour].turn.casting.lead() == cast[0]
    kite = roof
  }

  expect day.current is none
}

test "on any day, a chance to continue a choice is taken, on whichever roof downwind it is" (
  seed: Int,
  picks: [Bool; 8],
) {
  var day = Story(all, seed)
  for is_second in picks {
    day.decide(if is_second { 1 } else { 0 })
    turn = day.current else panic("it isn't dusk yet")
    if turn.grounds.any(fact => fact.cause is not none) { continue }

    titles = day.decisions.map(decision => decision.turn.casting.scene.title)
    for scene in all {
      if titles.has(scene.title) { continue }
      for roof in Roof.all.filter(roof => turn.wind.carries(turn.from, roof)) {
        for option in castings(scene, roof, day.neighborhood) {
          expect option.grounds(day.neighborhood.facts).all(fact => fact.cause is none)
        }
      }
    }
  }
}

// Each flight, scene, cast and decision of a day with random choices.
fn course_of(seed: Int) -> Text {
  var course = ""
  for decision in told_day(all, seed).decisions {
    (turn, casting) = (decision.turn, decision.turn.casting)
    course += "{turn.from} {turn.wind} {casting.roof} "
    course += "{casting.scene.title} {casting.cast} {decision.picked}\n"
  }

  course
}

// Readers write their seeds down. The digest only has to change with a scene's title, roles or
// changes, or with how scenes are picked, and never with the telling.
test "a seed and its answers keep giving the same flights, scenes, casts and decisions" {
  set_time_limit(120s)
  var courses = ""
  for seed in -100..100 { courses += course_of(seed) }
  expect codec.hex(sha256.sha256(courses))
    == "f36c8de52b2b19a950f7c79e9d6525df7ec3162f987f379ccc7df5b20576ca69"
}

const stand_ins: List<Person> = [:stella, :sana, :kanu]
const stand_in_matter = "Josephbhai"

// The sentences of a scene's passage and outcomes, as the stand-ins would play it.
fn sentences(scene: Scene) -> List<Text> {
  ([scene.passage] + scene.choices.map(choice => choice.outcome)).flat_map(template => {
    told = prose.fill(template, stand_ins, stand_in_matter).words().list().join(" ")
    told.split('.').map(part => "{part.trim()}")
  })
}

const punctuation = ascii_set(",:?!\"")

// This looks for the usual words, which is as much as a test can do for prose.
fn tells_of_past_flying(sentence: Str) -> Bool {
  words = sentence.lower_ascii().words().map(word => "{word.trim_chars(punctuation)}")
  stems = ["kite", "string", "reel", "fly", "flew", "flown", "flier", "pull", "tug", "cut"]
  words.any(word => stems.any(stem => word.starts_with(stem))) and words.any(word => {
    word is "always" | "never" | "ever" | "every" | "years" | "life" | "first" | "time"
  })
}

// Such sentences that are true of anyone who can be cast in their scene. Before you add one, read
// it as a widow who only held the reel, as a child who has never cut a kite, and as someone who
// flew the yellow kite an hour ago.
const fitting_pasts: List<Text> = [
  // The lead is a widow.
  "For forty-four years your husband flew and you held the reel",
  "No other string has ever pulled like this one",
  // The lead is hoping for a first win.
  "In your whole life you have cut none",
  // The lead is an old champion.
  "It's the hardest flying that you have ever done",
  "\"I pulled too late,\" she says slowly, and you have never been so proud of a defeat",
  // The lead has an offer from far away, which only young adults do.
  "Sana is taping your fingers for the string, one by one, as she has every Uttarayan since you "
    + "could stand",
]

test "no scene gives anyone a past as a flier that casting doesn't ensure" {
  pasts = all.flat_map(sentences).filter(tells_of_past_flying)
  expect pasts.filter(sentence => not fitting_pasts.has(sentence)) == []
}

// Whether the text has a word that begins with one of these, or words that do.
fn mentions(text: Str, stems: [Text]) -> Bool {
  words = text.lower_ascii().words().map(word => "{word.trim_chars(punctuation)}").join(" ")
  stems.any(stem => " {words}".contains(" {stem}"))
}

// The feelings that a choice brings about, and who comes to have each.
fn gains(choice: Choice) -> List<(Role, Feeling)> {
  choice.changes.filter_map(change => match change {
    :ends(_, _) => none
    :turns(role, _, gained) | :gains(role, gained) => (role, gained)
    :gains_for(role, gained, _) | :gains_about(role, gained, _, _) => (role, gained)
  })
}

// Things that the reader would have seen or heard happen, each in its usual words.
const commotions: List<List<Text>> = [
  ["laugh", "howl", "giggl"],
  ["shout", "yell", "scream"],
  ["cheers", "cheering", "clap", "applau"],
  ["crying", "tears", "weep", "sob"],
  ["danc"],
  ["singing", "song", "music"],
  ["speech"],
  ["blood", "bleed", "wound"],
]

test "a feeling recalls a commotion only if every choice that brings it about tells of one" {
  var invented = List<Text>()
  for feeling in Feeling.all {
    told = "{feelings.summary(feeling)} {feelings.other_side(feeling) else ""}"
    for words in commotions.filter(words => mentions(told, words)) {
      for scene in all {
        for choice in scene.choices.filter(choice => gains(choice).any(gain => gain.1 == feeling)) {
          if not mentions("{scene.passage} {choice.outcome}", words) {
            invented.push("{scene.title}: {told}")
          }
        }
      }
    }
  }

  expect invented == []
}

const spans: List<Text> = [
  "since", "all day", "all morning", "all afternoon", "whole day", "today", "this morning", "hours",
]

// Such sentences that have been read against the other scenes. Before you add one, read it at five
// o'clock, of someone who has already danced, flown a kite, quarreled and been on other roofs.
const fitting_spans: List<Text> = [
  // These are about the time before the day's first scene.
  "Sana tries it, and gets it wrong, and you, who have been corrected every day since July, have "
    + "the deep pleasure of saying, \"Nearly",
  "You have known her since you both had scabs on your knees",
  "Sana is taping your fingers for the string, one by one, as she has every Uttarayan since you "
    + "could stand",
  // These leave room for anything else to have happened in between.
  "This morning you carried it upstairs without thinking, and you keep finding it in your lap, "
    + "still full of the string that Josephbhai ordered for a festival he didn't see",
  "You queued for those jalebis at six this morning, and you have handed round every one but the "
    + "last",
  "Nobody is looking your way, and for the first time today nobody wants anything from you",
  // The lead is still hoping for a first win.
  "You have lost six kites today and cut none",
  // These tell a mood that the role calls for, and not where anyone was or what they held.
  "You have been trying all day to see her as a stranger would, and you keep seeing the scabs, and "
    + "you can't tell whether that's a reason against or the whole reason for",
  "Sana made up a quarrel earlier today, and has been unbearable ever since",
  "Sana has been happy for some hours now, and has got as far as planning February",
  "Sana has been laughing all day, and you have known that laugh long enough to be frightened",
  // The lead still has that grudge. A rare day belies it, which README.md gives as a known limit.
  "You haven't said a civil word to her since the business of Josephbhai",
]

test "no scene says how someone has spent the day, unless it's been read against the others" {
  told = all.flat_map(sentences).filter(sentence => mentions(sentence, spans))
  expect told.filter(sentence => not fitting_spans.has(sentence)) == []
}

// Everyone who might play a role, going only by their age and the feelings that they might have.
fn candidates(scene: Scene, role: Role, held: Set<(Person, Feeling)>) -> List<Person> {
  Person.all.filter(person => scene.roles[Int(role)].all(condition => match condition {
    :aged(ages) => ages.has(person.age)
    :has(feeling) | :has_for(feeling, _) => held.has((person, feeling))
    else => true
  }))
}

// Each feeling that each person might have on some day.
fn possible_feelings() -> Set<(Person, Feeling)> {
  var held = Set.of(feelings.at_dawn.map(fact => (fact.who, fact.feeling)))
  loop {
    known = held.size
    for scene in all {
      for (role, feeling) in scene.choices.flat_map(gains) {
        held.extend(candidates(scene, role, held).map(person => (person, feeling)))
      }
    }

    if held.size == known { return held }
  }
}

// Sentences about one of the lead's relatives that are as true of a living one.
const fit_for_the_living: List<Text> = ["You hear it come out in your own father's voice"]

test "a scene remembers only a relative whom none of its possible leads has in the lane" {
  held = possible_feelings()
  var buried = List<Text>()
  for scene in all {
    told = sentences(scene).filter(sentence => not fit_for_the_living.has(sentence))
    for lead in candidates(scene, :lead, held) {
      for relation in Person.all.filter_map(other => people.kinship(lead, other)) {
        if told.any(sentence => mentions(sentence, ["your {relation}", "your own {relation}"])) {
          buried.push("{scene.title}: {lead.called}'s {relation}")
        }
      }
    }
  }

  expect buried == []
}

const goodwill: List<Text> = [
  "nothing against", "no quarrel", "no grudge", "no hard feelings", "your friend", "fond of",
  "always liked", "get on well", "good terms",
]

// Whether casting rules out a grudge between the lead and anyone else in the scene.
fn is_cast_at_peace(scene: Scene) -> Bool {
  Role.all[1..scene.roles.size].all(role => {
    scene.roles[0].has(:at_peace_with(role)) or scene.roles[Int(role)].has(:at_peace_with(:lead))
  })
}

// Casting knows nothing of someone who is only the scene's matter.
test "a scene says that the lead is on good terms only with someone cast as at peace with them" {
  var doubtful = List<Text>()
  for scene in all {
    for sentence in sentences(scene).filter(sentence => mentions(sentence, goodwill)) {
      if sentence.contains(stand_in_matter) or not is_cast_at_peace(scene) {
        doubtful.push(sentence)
      }
    }
  }

  expect doubtful == []
}
