// Searches the prose for five kinds of sentence that a day could contradict. Each search looks for
// the usual words, which is as much as a test can do for prose, and has its lists just above it.
import ./feelings { Feeling }
import ./helpers { stand_ins, words_of }
import ./library
import ./people { Person }
import ./prose
import ./scenes { Choice, Role, Scene }

const stand_in_matter = "Josephbhai"

// The sentences of a scene's passage and outcomes, as the stand-ins would play it.
fn sentences(scene: Scene) -> List<Text> {
  ([scene.passage] + scene.choices.map(choice => choice.outcome)).flat_map(template => {
    told = prose.fill(template, stand_ins, stand_in_matter).words().list().join(" ")
    told.split('.').map(part => "{part.trim()}")
  })
}

// Whether the text has a word that begins with one of these, or words that do.
fn mentions(text: Str, stems: [Text]) -> Bool {
  words = words_of(text).join(" ")
  stems.any(stem => " {words}".contains(" {stem}"))
}

// The feelings that a choice brings about, and who comes to have each.
fn gains(choice: Choice) -> List<(Role, Feeling)> {
  choice.changes.filter_map(change => match change {
    :ends(_, _) => none
    :turns(role, _, gained) | :gains(role, gained) => (role, gained)
    :gains_for(role, gained, _) | :gains_about(role, gained, _, _) => (role, gained)
  })
}

// 1. A past as a flier.

fn tells_of_past_flying(sentence: Str) -> Bool {
  words = words_of(sentence)
  stems = ["kite", "string", "reel", "fly", "flew", "flown", "flier", "pull", "tug", "cut"]
  words.any(word => stems.any(stem => word.starts_with(stem))) and words.any(word => {
    word is "always" | "never" | "ever" | "every" | "years" | "life" | "first" | "time"
  })
}

// Such sentences that are true of anyone who can be cast in their scene. Before you add one, read
// it as a widow who only held the reel, as a child who has never cut a kite, and as someone who
// flew the yellow kite an hour ago.
const fitting_pasts: List<Text> = [
  // The lead is a widow.
  "For forty-four years your husband flew and you held the reel",
  "No other string has ever pulled like this one",
  // The lead is hoping for a first win.
  "In your whole life you have cut none",
  // The lead is an old champion.
  "It's the hardest flying that you have ever done",
  "\"I pulled too late,\" she says slowly, and you have never been so proud of a defeat",
  // The lead has an offer from far away, which only young adults do.
  "Sana is taping your fingers for the string, one by one, as she has every Uttarayan since you "
    + "could stand",
]

test "no scene gives anyone a past as a flier that casting doesn't ensure" {
  pasts = library.all.flat_map(sentences).filter(tells_of_past_flying)
  expect pasts.filter(sentence => not fitting_pasts.has(sentence)) == []
}

// 2. A commotion that the reader wasn't told of.

// Things that the reader would have seen or heard happen, each in its usual words.
const commotions: List<List<Text>> = [
  ["laugh", "howl", "giggl"],
  ["shout", "yell", "scream"],
  ["cheers", "cheering", "clap", "applau"],
  ["crying", "tears", "weep", "sob"],
  ["danc"],
  ["singing", "song", "music"],
  ["speech"],
  ["blood", "bleed", "wound"],
]

test "a feeling recalls a commotion only if every choice that brings it about tells of one" {
  var invented = List<Text>()
  for feeling in Feeling.all {
    told = "{feelings.summary(feeling)} {feelings.other_side(feeling) else ""}"
    for words in commotions.filter(words => mentions(told, words)) {
      for scene in library.all {
        for choice in scene.choices.filter(choice => gains(choice).any(gain => gain.1 == feeling)) {
          if not mentions("{scene.passage} {choice.outcome}", words) {
            invented.push("{scene.title}: {told}")
          }
        }
      }
    }
  }

  expect invented == []
}

// 3. How someone has spent the day.

const spans: List<Text> = [
  "since", "all day", "all morning", "all afternoon", "whole day", "today", "this morning", "hours",
]

// Such sentences that have been read against the other scenes. Before you add one, read it at five
// o'clock, of someone who has already danced, flown a kite, quarreled and been on other roofs.
const fitting_spans: List<Text> = [
  // These are about the time before the day's first scene.
  "Sana tries it, and gets it wrong, and you, who have been corrected every day since July, have "
    + "the deep pleasure of saying, \"Nearly",
  "You have known her since you both had scabs on your knees",
  "Sana is taping your fingers for the string, one by one, as she has every Uttarayan since you "
    + "could stand",
  // These leave room for anything else to have happened in between.
  "This morning you carried it upstairs without thinking, and you keep finding it in your lap, "
    + "still full of the string that Josephbhai ordered for a festival he didn't see",
  "You queued for those jalebis at six this morning, and you have handed round every one but the "
    + "last",
  "Nobody is looking your way, and for the first time today nobody wants anything from you",
  // The lead is still hoping for a first win.
  "You have lost six kites today and cut none",
  // These tell a mood that the role calls for, and not where anyone was or what they held.
  "You have been trying all day to see her as a stranger would, and you keep seeing the scabs, and "
    + "you can't tell whether that's a reason against or the whole reason for",
  "Sana made up a quarrel earlier today, and has been unbearable ever since",
  "Sana has been happy for some hours now, and has got as far as planning February",
  "Sana has been laughing all day, and you have known that laugh long enough to be frightened",
  // The lead still has that grudge. A rare day belies it, which README.md gives as a known limit.
  "You haven't said a civil word to her since the business of Josephbhai",
]

test "no scene says how someone has spent the day, unless it's been read against the others" {
  told = library.all.flat_map(sentences).filter(sentence => mentions(sentence, spans))
  expect told.filter(sentence => not fitting_spans.has(sentence)) == []
}

// 4. A living relative, remembered as if dead.

// Everyone who might play a role, going only by their age and the feelings that they might have.
fn candidates(scene: Scene, role: Role, held: Set<(Person, Feeling)>) -> List<Person> {
  Person.all.filter(person => scene.roles[Int(role)].all(condition => match condition {
    :aged(ages) => ages.has(person.age)
    :has(feeling) | :has_for(feeling, _) => held.has((person, feeling))
    else => true
  }))
}

// Each feeling that each person might have on some day.
fn possible_feelings() -> Set<(Person, Feeling)> {
  var held = Set.of(feelings.at_dawn.map(fact => (fact.who, fact.feeling)))
  loop {
    known = held.size
    for scene in library.all {
      for (role, feeling) in scene.choices.flat_map(gains) {
        held.extend(candidates(scene, role, held).map(person => (person, feeling)))
      }
    }

    if held.size == known { return held }
  }
}

// Sentences about one of the lead's relatives that are as true of a living one.
const fit_for_the_living: List<Text> = ["You hear it come out in your own father's voice"]

test "a scene remembers only a relative whom none of its possible leads has in the lane" {
  held = possible_feelings()
  var buried = List<Text>()
  for scene in library.all {
    told = sentences(scene).filter(sentence => not fit_for_the_living.has(sentence))
    for lead in candidates(scene, :lead, held) {
      for relation in Person.all.filter_map(other => people.kinship(lead, other)) {
        if told.any(sentence => mentions(sentence, ["your {relation}", "your own {relation}"])) {
          buried.push("{scene.title}: {lead.called}'s {relation}")
        }
      }
    }
  }

  expect buried == []
}

// 5. Goodwill where there may be a grudge.

const goodwill: List<Text> = [
  "nothing against", "no quarrel", "no grudge", "no hard feelings", "your friend", "fond of",
  "always liked", "get on well", "good terms",
]

// Whether casting rules out a grudge between the lead and anyone else in the scene.
fn is_cast_at_peace(scene: Scene) -> Bool {
  Role.all[1..scene.roles.size].all(role => {
    scene.roles[0].has(:at_peace_with(role)) or scene.roles[Int(role)].has(:at_peace_with(:lead))
  })
}

// Casting knows nothing of someone who is only the scene's matter.
test "a scene says that the lead is on good terms only with someone cast as at peace with them" {
  var doubtful = List<Text>()
  for scene in library.all {
    for sentence in sentences(scene).filter(sentence => mentions(sentence, goodwill)) {
      if sentence.contains(stand_in_matter) or not is_cast_at_peace(scene) {
        doubtful.push(sentence)
      }
    }
  }

  expect doubtful == []
}
