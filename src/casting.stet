// Finds the people on a roof who can play a scene.
import ./feelings { Fact, Feeling, is_dawn_first }
import ./neighborhood { Neighborhood }
import ./people { Person }
import ./roofs { Roof }
import ./scenes { Condition, Role, Scene }

// A scene with a person for each role, in the roles' order.
pub data Casting { scene: Scene, roof: Roof, cast: List<Person> }
  where cast.size == scene.roles.size

pub fn Casting.lead(self) -> Person {
  claim result == @cast[Int(Role.lead)]

  @cast[0]
}

// The spec's rule: every role is filled by a different person who meets its conditions and is on
// that roof.
pub spec fn may_play(casting: Casting, neighborhood: Neighborhood) -> Bool {
  cast = casting.cast
  cast.size == casting.scene.roles.size and every at, person in cast {
    every earlier in 0..at { cast[earlier] != person }
      and neighborhood.roof_of(person) == casting.roof
      and every condition in casting.scene.roles[at] {
        is_true_of(condition, person, casting, neighborhood.facts)
      }
  }
}

// What each condition means.
spec fn is_true_of(condition: Condition, person: Person, casting: Casting, facts: [Fact]) -> Bool {
  match condition {
    :aged(ages) => any age in ages { age == person.age }
    :has(feeling) => any fact in facts { fact.who == person and fact.feeling == feeling }
    :lacks(feeling) => every fact in facts { fact.who != person or fact.feeling != feeling }
    :has_for(feeling, role) => casting.cast.get(Int(role)) is some(other) and any fact in facts {
      fact.who == person and fact.feeling == feeling and fact.toward == other
    }
    :family_of(role) => casting.cast.get(Int(role)) is some(other) and other.home == person.home
    :neighbor_of(role) => casting.cast.get(Int(role)) is some(other) and other.home != person.home
    :at_peace_with(role) => casting.cast.get(Int(role)) is some(other) and every fact in facts {
      if fact.feeling.kind is :grudge {
        not (fact.who == person and fact.toward == other)
          and not (fact.who == other and fact.toward == person)
      }
    }
    :at_home => casting.roof == person.home
    :visiting => casting.roof != person.home
  }
}

// Returns every way to play the scene on this roof.
pub fn castings(scene: Scene, roof: Roof, neighborhood: Neighborhood) -> List<Casting> {
  claim every casting in result { casting.roof == roof and may_play(casting, neighborhood) }
  claim every casting: Casting {
    if casting.scene == scene and casting.roof == roof and may_play(casting, neighborhood) {
      result.has(casting)
    }
  }

  present = neighborhood.people_on(roof)
  all_casts = lineups(present, scene.roles.size)
  casts = all_casts.filter(cast => fits(scene, roof, cast, neighborhood))
  found = casts.map(cast => Casting { scene, roof, cast })
  prove every casting: Casting {
    if casting.scene == scene and casting.roof == roof and may_play(casting, neighborhood) {
      found.has(casting)
    }
  } by {
    prove every person in casting.cast { present.has(person) }
    prove casts.has(casting.cast)
  }

  found
}

// Every list of `size` of these people, including those that use someone twice.
fn lineups(present: [Person], size: Size) -> List<List<Person>> {
  claim every lineup in result { lineup.size == size }
  claim has_every_lineup(result, present, size)

  var found: List<List<Person>> = [[]]
  for filled in 0..size {
    longer = found.flat_map(lineup => present.map(person => lineup + [person]))
    prove every lineup: List<Person> {
      if lineup.size == filled + 1 and every person in lineup { present.has(person) } {
        longer.has(lineup)
      }
    } by {
      prove found.has(lineup[..filled])
      prove lineup == lineup[..filled] + [lineup[filled]]
    }

    found = longer
  }

  found
}

spec fn has_every_lineup(found: [List<Person>], present: [Person], size: Int) -> Bool {
  every lineup: List<Person> {
    if lineup.size == size and every person in lineup { present.has(person) } { found.has(lineup) }
  }
}

fn fits(scene: Scene, roof: Roof, cast: [Person], neighborhood: Neighborhood) -> Bool {
  require cast.size == scene.roles.size
  claim result == may_play(Casting { scene, roof, cast }, neighborhood)

  for at, person in cast {
    if cast[..at].has(person) or neighborhood.roof_of(person) != roof { return false }
    if not scene.roles[at].all(
      condition => meets(person, condition, roof, cast, neighborhood.facts)
    ) {
      return false
    }
  }

  true
}

fn meets(person: Person, condition: Condition, roof: Roof, cast: [Person], facts: [Fact]) -> Bool {
  match condition {
    :aged(ages) => ages.has(person.age)
    :has(_) | :has_for(_, _) => facts.any(fact => supports(fact, person, condition, cast))
    :lacks(feeling) => not facts.any(fact => is_feeling(fact, person, feeling))
    :family_of(role) => player(cast, role)?.home == person.home
    :neighbor_of(role) => player(cast, role) is some(other) and other.home != person.home
    :at_peace_with(role) => player(cast, role) is some(other)
      and not facts.any(fact => is_grudge(fact, person, other) or is_grudge(fact, other, person))
    :at_home => person.home == roof
    :visiting => person.home != roof
  }
}

fn player(cast: [Person], role: Role) -> Person? { cast.get(Int(role)) }

fn is_feeling(fact: Fact, person: Person, feeling: Feeling) -> Bool {
  fact.who == person and fact.feeling == feeling
}

fn is_grudge(fact: Fact, holder: Person, target: Person) -> Bool {
  fact.feeling.kind is :grudge and fact.who == holder and fact.toward == target
}

// Whether this fact is one that the condition asks the person to have.
fn supports(fact: Fact, person: Person, condition: Condition, cast: [Person]) -> Bool {
  match condition {
    :has(feeling) => is_feeling(fact, person, feeling)
    :has_for(feeling, role) => is_feeling(fact, person, feeling)
      and player(cast, role) is some(other)
      and fact.toward == other
    else => false
  }
}

// Whether one of the roles asks its player to have this feeling.
pub spec fn calls_for(casting: Casting, fact: Fact) -> Bool {
  any at, person in casting.cast {
    fact.who == person and any condition in casting.scene.roles[at] {
      condition == :has(fact.feeling)
        or (condition is :has_for(feeling, role)
          and fact.feeling == feeling
          and casting.cast.get(Int(role)) is some(other)
          and fact.toward == other)
    }
  }
}

// Whether the casting picks up something that the reader set in motion.
pub spec fn picks_up_a_choice(casting: Casting, facts: [Fact]) -> Bool {
  any fact in facts { fact.cause is not none and calls_for(casting, fact) }
}

// The facts that a casting draws on: the newest that meets each condition, in the roles' order.
pub fn Casting.grounds(self, facts: [Fact]) -> List<Fact> {
  claim every fact in result { facts.has(fact) and calls_for(self, fact) }

  // A feeling from before dawn never hides one that the reader caused.
  claim if is_dawn_first(facts) and picks_up_a_choice(self, facts) { has_a_cause(result) }

  var found = List<Fact>()
  for at, person in @cast {
    invariant if is_dawn_first(facts) and any done in 0..at {
      asks_for_a_caused_fact(@scene.roles[done], @cast[done], @cast, facts)
    } {
      has_a_cause(found)
    }

    spec before = found
    for done, condition in @scene.roles[at] {
      invariant if has_a_cause(before) { has_a_cause(found) }

      // The newest fact that meets a condition has a cause if any of them does.
      invariant if is_dawn_first(facts)
          and asks_for_a_caused_fact(@scene.roles[at][..done], person, @cast, facts) {
        has_a_cause(found)
      }

      if facts.last_where(fact => supports(fact, person, condition, @cast)) is some(fact) {
        found.push(fact)
      }
    }
  }

  found
}

spec fn has_a_cause(facts: [Fact]) -> Bool {
  any fact in facts { fact.cause is not none }
}

spec fn asks_for_a_caused_fact(
  conditions: [Condition],
  person: Person,
  cast: [Person],
  facts: [Fact],
) -> Bool {
  any fact in facts {
    fact.cause is not none
      and any condition in conditions { supports(fact, person, condition, cast) }
  }
}
