// What a choice does to the neighbors' feelings.
import ./feelings { Fact, Feeling, is_dawn_first }
import ./people { Person }
import ./scenes { Change }
import ./turns { Turn }

// Makes one of a choice's changes. `cause` is the number of the reader's decision, from 0.
pub fn apply(change: Change, turn: Turn, cause: Size, edit facts: List<Fact>) {
  require change.fits_cast(turn.casting.cast.size), change.aims_any_grudge()
  claim if is_dawn_first(old facts) { is_dawn_first(facts) }

  // Each new feeling is put down to this decision, so that a later scene can pick it up.
  claim every fact in facts { (old facts).has(fact) or fact.cause == cause }
  claim has_happened(change, turn, cause, facts)

  // No feeling is lost unless the change names it, or a new one takes its place.
  claim every fact in old facts {
    facts.has(fact)
      or is_named(fact, change, turn)
      or (change is not :ends(_, _)
        and facts.last() is some(fresh)
        and fresh.cause == cause
        and may_displace(fresh, fact))
  }

  match change {
    :ends(role, feeling) => facts.retain(fact => {
      not (fact.who == turn.player(role) and fact.feeling == feeling and turn.grounds.has(fact))
    })
    :turns(role, former, feeling) => {
      who = turn.player(role)
      if turn.grounds.first_where(fact => fact.who == who and fact.feeling == former)
          is some(held) {
        facts.retain(fact => fact != held)
        prove if is_dawn_first(old facts) { is_dawn_first(facts) }
        stir_up(edit facts, Fact { ..held, feeling, cause })
      }
    }
    :gains(role, feeling) => {
      stir_up(edit facts, Fact { who: turn.player(role), feeling, about: turn.matter(), cause })
    }
    :gains_for(role, feeling, target) => {
      (who, toward) = (turn.player(role), turn.player(target))
      stir_up(edit facts, Fact { who, feeling, toward, about: turn.matter(), cause })
    }
    :gains_about(role, feeling, target, matter) => {
      (who, toward) = (turn.player(role), turn.player(target))
      stir_up(edit facts, Fact { who, feeling, toward, about: turn.tell(matter), cause })
    }
  }
}

fn stir_up(edit facts: List<Fact>, take fresh: Fact) {
  facts.retain(fact => not fresh.replaces(fact))
  facts.push(fresh)
}

// Whether this is the feeling that the change ends, or turns into another.
spec fn is_named(fact: Fact, change: Change, turn: Turn) -> Bool {
  change is :ends(role, feeling) | :turns(role, feeling, _)
    and turn.casting.cast.get(Int(role)) == fact.who
    and fact.feeling == feeling
    and turn.grounds.has(fact)
}

// It's the same person's same feeling again, or both feelings are between the same two people.
spec fn may_displace(fresh: Fact, older: Fact) -> Bool {
  (older.who == fresh.who
      and older.toward == fresh.toward
      and (older.feeling == fresh.feeling or fresh.toward is not none))
    or (older.toward == fresh.who and fresh.toward == older.who)
}

spec fn has_happened(change: Change, turn: Turn, cause: Size, facts: [Fact]) -> Bool {
  cast = turn.casting.cast
  match change {
    :ends(role, feeling) => every fact in turn.grounds {
      if cast.get(Int(role)) == fact.who and fact.feeling == feeling { not facts.has(fact) }
    }
    :turns(role, former, feeling) => {
      ground =
        turn.grounds.first_where(fact => cast.get(Int(role)) == fact.who and fact.feeling == former)
      if ground is some(held) {
        (former == feeling or not facts.has(held))
          and has_gained(facts, held.who, feeling, held.toward, cause)
      }
    }
    :gains(role, feeling) => has_gained(facts, cast.get(Int(role)), feeling, none, cause)
    :gains_for(role, feeling, target) | :gains_about(role, feeling, target, _) =>
      has_gained(facts, cast.get(Int(role)), feeling, cast.get(Int(target)), cause)
  }
}

spec fn has_gained(
  facts: [Fact],
  who: Person?,
  feeling: Feeling,
  toward: Person?,
  cause: Size,
) -> Bool {
  facts.last() is some(fact)
    and who == fact.who
    and fact.feeling == feeling
    and fact.toward == toward
    and fact.cause == cause
}
