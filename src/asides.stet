// What the reader can look at while they make up their mind. None of it changes the story.
import ./narration
import ./neighborhood { Neighborhood }
import ./prose { listed, paragraph, paragraphs }
import ./reading { Reading }
import ./roofs { Roof }
import ./turns { Turn }

// Everyone on the roof, and the ties, hopes and grudges that each of them has or shares.
pub fn who(roof: Roof, neighborhood: Neighborhood) -> List<Text> {
  present = neighborhood.people_on(roof)
  names = present.map(person => "{person.called}")
  var lines = [""] + paragraphs("On the {roof.family} roof: {listed(names)}.")
  for person in present {
    for fact in neighborhood.facts {
      if fact.who != person and fact.sharer(neighborhood.facts) != person { continue }
      told = if fact.who == person {
        narration.state_of(fact)
      } else {
        narration.other_side_of(fact)
      }

      lines += paragraph(told, "  {fact.feeling.kind}:".pad_end(10))
    }
  }

  lines + [""]
}

pub fn map(turn: Turn) -> List<Text> {
  legend = """
    North is at the top. The kite came to the {turn.casting.roof.family} roof from the
    {turn.from.family} roof, on a wind blowing toward the {turn.wind.toward}.
    """
  [""] + roofs.map_lines(turn.casting.roof) + [""] + paragraphs(legend)
}

pub fn story_so_far(reading: Reading) -> List<Text> {
  // It credits each standing decision once, oldest first, and recalls no other.
  spec decisions = reading.day.decisions
  claim if not decisions.is_empty() {
    result == [""] + decisions.flat_map(narration.credit) + [""] + narration.place(reading) + [""]
  }

  claim before narration.recollection(decision) { reading.day.decisions.has(decision) }

  if reading.day.decisions.is_empty() { return narration.nothing_decided }
  [""] + narration.recap(reading.day.decisions) + narration.place(reading) + [""]
}

pub fn help() -> List<Text> {
  [
    "",
    "  a number  make that choice, and let the kite move on",
    "  who       see who is on this roof, and what's on their minds",
    "  map       see the roofs and the wind",
    "  story     see your decisions so far",
    "  back      undo your last decision, or go to an hour: back noon",
    "  forward   put back the decisions that you took back",
    "  quit      skip to dusk",
    "",
  ]
}
