import random

test "everyone starts the day at home, with something on their mind or on someone else's" {
  person = each(Person.all)
  neighborhood = Neighborhood.at_dawn()
  expect neighborhood.roof_of(person) == person.home
  expect neighborhood.facts.any(fact => fact.involves(person))
}

test "mingling leaves the flier in place and no roof empty" (
  seed: Int,
  fliers: List<Person>,
  stirred_up: List<Fact>,
  downwind: List<Roof>,
) {
  var rng = random.new(seed), neighborhood = Neighborhood.at_dawn()
  neighborhood.facts.extend(stirred_up)
  for flier in fliers {
    roof = neighborhood.roof_of(flier)
    neighborhood.mingle(flier, downwind, edit rng)
    expect neighborhood.roof_of(flier) == roof
    expect Roof.all.all(each_roof => not neighborhood.people_on(each_roof).is_empty())
  }
}

test "two people whom the reader has stirred up usually meet downwind" {
  var rng = random.new(1), neighborhood = Neighborhood.at_dawn(), meetings = 0
  neighborhood.facts.push(Fact { who: :tuli, feeling: :resents, toward: :nilesh, cause: 0 })
  for _ in 0..100 {
    neighborhood.mingle(none, [:patel, :shah], edit rng)
    if neighborhood.roof_of(:tuli) == :shah and neighborhood.roof_of(:nilesh) == :shah {
      meetings += 1
    }
  }

  expect 65 <= meetings <= 95
}
