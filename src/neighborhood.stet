// Who is on which roof, and how they feel about each other.
import random
import ./feelings { Fact }
import ./people { Person }
import ./roofs { Roof }

pub data Neighborhood {
  facts: List<Fact>,          // The oldest is first.
  visits: Map<Person, Roof>,  // Anyone who isn't listed is at home.
}

pub fn Neighborhood.at_dawn() -> Neighborhood {
  Neighborhood { facts: feelings.at_dawn, visits: Map() }
}

pub fn Neighborhood.roof_of(self, person: Person) -> Roof { @visits.get(person) else person.home }

pub fn Neighborhood.people_on(self, roof: Roof) -> List<Person> {
  claim every person: Person { result.has(person) == (@roof_of(person) == roof) }

  Person.all.filter(person => @roof_of(person) == roof)
}

// How likely people are to leave home in any hour, for each reason.
const urgent_errand_chance = 0.8
const old_errand_chance = 0.15
const idle_visit_chance = 0.1

// Moves everyone to where they'll spend the next hour, except for `flier`, who has the kite.
// People seek out those they have feelings about, and the crowd drifts to the roofs `downwind`,
// where cut kites fall. The last person at home stays there, so no roof is ever empty.
pub fn Neighborhood.mingle(edit self, flier: Person?, downwind: [Roof], edit rng: random.Rng) {
  claim never panics
  claim @facts == old @facts
  claim if flier is some(person) { @roof_of(person) == (old self).roof_of(person) }
  claim is_every_house_minded(@visits)

  var plans = Map<Person, Roof>()
  if flier is some(person) { plans[person] = @roof_of(person) }
  spec first_plans = plans
  proof nobody_lives_alone(flier)

  // What the reader has stirred up comes first.
  var errands = copy @facts
  rng.shuffle(edit errands)
  errands.sort_by(fact => fact.cause is none)
  for fact in errands {
    invariant is_every_house_minded(plans) and keeps_to(plans, first_plans)

    chance = if fact.cause is none { old_errand_chance } else { urgent_errand_chance }
    if rng.chance(chance) { plan_errand(edit plans, fact, downwind, edit rng) }
  }

  for person in Person.all {
    invariant is_every_house_minded(plans) and keeps_to(plans, first_plans)

    if rng.chance(idle_visit_chance) and rng.choice(downwind) is some(roof) {
      plan_meeting(edit plans, [person], roof)
    }
  }

  @visits = plans
}

// Sends the people in a fact to a roof downwind, which is one of their own if it can be.
fn plan_errand(edit plans: Map<Person, Roof>, fact: Fact, downwind: [Roof], edit rng: random.Rng) {
  party = Person.all.filter(person => fact.involves(person))
  homes = downwind.filter(roof => party.any(person => person.home == roof))
  if (rng.choice(homes) else rng.choice(downwind)) is some(roof) {
    plan_meeting(edit plans, party, roof)
  }
}

// Sends the whole party to the roof, unless one of them is needed somewhere else.
fn plan_meeting(edit plans: Map<Person, Roof>, party: [Person], roof: Roof) {
  claim if is_every_house_minded(old plans) { is_every_house_minded(plans) }
  claim keeps_to(plans, old plans)

  if party.any(person => plans.get(person) is some(planned) and planned != roof) { return }

  var proposed = copy plans
  for person in party {
    invariant keeps_to(proposed, plans)
    invariant every other: Person { party.has(other) or proposed.get(other) == plans.get(other) }

    proposed[person] = roof
  }

  if party.all(person => has_someone_in(proposed, person.home)) { plans = proposed }
}

fn has_someone_in(plans: Map<Person, Roof>, home: Roof) -> Bool {
  Person.all.any(person => person.home == home and (plans.get(person) else home) == home)
}

// Each roof has one of its own family on it.
pub spec fn is_every_house_minded(plans: Map<Person, Roof>) -> Bool {
  every home: Roof {
    any person: Person {
      person.home == home and (plans.get(person) else home) == home
    }
  }
}

spec fn keeps_to(plans: Map<Person, Roof>, earlier: Map<Person, Roof>) -> Bool {
  every person: Person {
    if earlier.has(person) { plans.get(person) == earlier.get(person) }
  }
}

proof fn nobody_lives_alone(away: Person?) {
  claim every home: Roof {
    any person in Person.all { person.home == home and away != person }
  }
}
