// Dusk: the lanterns rise, and the story gathers up the households that the reader met.
import ./feelings { Fact, Feeling }
import ./narration { credit }
import ./people { Person }
import ./prose { listed, paragraph, paragraphs }
import ./roofs { Roof }
import ./story { Story }
import ./turns { Decision }

// One household's part of the epilogue. Only `credits` tells the reader what they did, and `news`
// has the feelings to tell of.
data Household { roof: Roof, credits: List<Decision>, news: List<Fact> }
  where news.all(fact => fact.who.home == roof or fact.has_other_side())

spec fn has_met(day: Story, roof: Roof) -> Bool {
  (any decision in day.decisions {
    any person in decision.turn.casting.cast { person.home == roof }
  }) or (day.current is some(turn) and any person in turn.casting.cast { person.home == roof })
}

spec fn is_shared(feeling: Feeling) -> Bool {
  feeling is :friends | :feuding | :civil | :reconciled | :courting | :patient | :partners
}

// Each new shared feeling toward someone of this house is told there, from one side or the other,
// unless they have held it since dawn.
spec fn tells_every_share(roof: Roof, told: [Fact], facts: [Fact]) -> Bool {
  every fact in facts {
    if fact.cause is not none
        and is_shared(fact.feeling)
        and fact.toward is some(other)
        and other.home == roof {
      told.has(fact) or any own in facts {
        own.who == other
          and own.feeling == fact.feeling
          and own.toward == fact.who
          and (own.cause is none or told.has(own))
      }
    }
  }
}

fn gather(day: Story) -> List<Household> {
  // Every decision is mentioned, and nothing else is credited.
  claim every decision in day.decisions {
    any house in result { house.credits.has(decision) }
  }

  claim every house in result {
    every credit in house.credits { day.decisions.has(credit) }
  }

  // A decision is told under the house of the person who made it, and no house comes up twice.
  claim every house in result {
    house.credits
      == day.decisions.filter(decision => decision.turn.casting.lead().home == house.roof)
  }

  claim every at, house in result {
    every earlier in 0..at { result[earlier].roof != house.roof }
  }

  claim every roof: Roof {
    (any house in result { house.roof == roof }) == has_met(day, roof)
  }

  // No house is told as unchanged when it isn't, and no feeling that has ended is told.
  spec facts = day.neighborhood.facts
  claim every house in result {
    every fact in facts {
      if fact.cause is not none and fact.who.home == house.roof { house.news.has(fact) }
    }
  }

  claim every house in result { tells_every_share(house.roof, house.news, facts) }
  claim every house in result {
    every fact in house.news { facts.has(fact) }
  }

  homes = homes_met(day)
  prove every decision in day.decisions { homes.has(decision.turn.casting.lead().home) }
  homes.map(roof => Household {
    roof,
    credits: day.decisions.filter(decision => decision.turn.casting.lead().home == roof),
    news: news_at(roof, day.neighborhood.facts),
  })
}

// The houses of everyone who was in a scene, in the order that the reader met them.
fn homes_met(day: Story) -> List<Roof> {
  claim every roof: Roof { result.has(roof) == has_met(day, roof) }
  claim every at, roof in result {
    every earlier in 0..at { result[earlier] != roof }
  }

  Set.of(day.turns().flat_map(turn => turn.casting.cast).map(person => person.home)).keys()
}

// What the day has changed in a house, including its share of other people's feelings. If that's
// nothing, one feeling of its own that's just as it was.
fn news_at(roof: Roof, facts: [Fact]) -> List<Fact> {
  own = facts.filter(fact => fact.who.home == roof)
  changed = facts.filter(fact => {
    fact.cause is not none and (fact.who.home == roof or fact.sharer(facts)?.home == roof)
  })

  if changed.is_empty() { copy own.first_items(1) } else { changed }
}

pub fn lines(day: Story) -> List<Text> {
  // Between its opening and its farewell, it visits each household that was gathered, once.
  claim result == nightfall(day) + gather(day).flat_map(visit) + farewell(day)

  // No line about any decision is left out.
  claim every decision in day.decisions {
    every line in credit(decision) { result.has(line) }
  }

  // No part of it recalls a decision that the reader didn't make, or a house that they didn't meet.
  claim before narration.recollection(decision) { day.decisions.has(decision) }
  claim before lanterns(roof) { has_met(day, roof) }

  nightfall(day) + visit_all(gather(day)) + farewell(day)
}

fn nightfall(day: Story) -> List<Text> {
  var told = List<Text>()
  if day.current is not none { told += [""] + paragraphs("The day goes on without you.") }
  told + narration.heading("Dusk") + paragraphs("""
    The wind softens, and the fighting stops. Now the tukkals come out: paper lanterns, each with a
    candle stub, tied one after another to the steadiest string in the house. They climb in long
    slanting ladders until the sky over the old city is full of small, slow fires.
    """)
}

// This is a function of its own for the proof that `lines` leaves no decision out. The prover can
// follow a decision's lines into the visits here, but gives up if it has all of `lines` to look at.
fn visit_all(houses: [Household]) -> List<Text> {
  claim result == houses.flat_map(visit)
  claim every house in houses {
    every decision in house.credits {
      every line in credit(decision) { result.has(line) }
    }
  }

  visits = houses.flat_map(visit)

  // Each visit's lines are among the whole, and `visit` claims that they have its decisions.
  prove every house in houses {
    every line in visit(house) { visits.has(line) }
  }

  visits
}

fn visit(house: Household) -> List<Text> {
  claim result
    == paragraph(lanterns(house.roof)) + house.credits.flat_map(credit) + tell_news(house) + [""]
  claim every decision in house.credits {
    every line in credit(decision) { result.has(line) }
  }

  paragraph(lanterns(house.roof)) + house.credits.flat_map(credit) + tell_news(house) + [""]
}

// If both people live in the house, only the holder's side is told.
fn tell_news(house: Household) -> List<Text> {
  sentences = house.news.map(fact => {
    if fact.who.home == house.roof {
      narration.state_of(fact)
    } else {
      narration.other_side_of(fact)
    }
  })

  if sentences.is_empty() { [] } else { paragraph(sentences.join(" ")) }
}

pub table lanterns(roof: Roof) -> Str {
  :desai   => "The Desais send up seven lanterns, evenly spaced. Hansaben knows what each one cost."
  :shah    => "The Shahs have eaten before sunset, as always, so their lanterns are the first up."
  :mansuri => "The Mansuris, who made half of this sky, light their lanterns after evening prayers."
  :patel   => "The Patels' lanterns go up to film music, and one catches fire, to loud cheers."
  :macwan  => "The Macwans send up their Christmas star, with a candle in it, for one more outing."
  :soni    => "The Sonis' lanterns hang as fine and even as a necklace."
  :das     => "The Das family have never done this before. Their one lantern wobbles, and then it climbs."
  :rathod  => "The Rathods light their lanterns by the glow of a spare rickshaw headlamp."
}

// Everyone who had the kite, in the order that they first caught it.
fn holders(day: Story) -> List<Person> {
  claim every person: Person {
    result.has(person)
      == ((any decision in day.decisions { decision.turn.casting.cast[0] == person })
        or (day.current is some(turn) and turn.casting.cast[0] == person))
  }

  Set.of(day.turns().map(turn => turn.casting.lead())).keys()
}

fn farewell(day: Story) -> List<Text> {
  claim before listed(names, _) { names == holders(day).map(person => "{person.called}") }

  names = holders(day).map(person => "{person.called}")
  last = day.turns().last() else panic("a story begins with a scene")
  paragraphs("""
    And beyond the lanterns, going {last.wind.toward} on the wind, there's a speck that was yellow
    by daylight. Today it belonged to {listed(names)}. Somewhere, someone is looking up, and
    starting to run.
    """)
}
