import ./helpers { scene_for }

fn casts(roles: [List<Condition>], roof: Roof, neighborhood: Neighborhood) -> List<List<Person>> {
  castings(scene_for(roles), roof, neighborhood).map(casting => casting.cast)
}

fn with_visitor(visitor: Person, roof: Roof) -> Neighborhood {
  Neighborhood { ..Neighborhood.at_dawn(), visits: Map.of_pairs([(visitor, roof)]) }
}

test "a scene waits until both people are on the roof" {
  quarrel: List<List<Condition>> = [[:has_for(:resents, :other)], []]
  expect casts(quarrel, :desai, Neighborhood.at_dawn()).is_empty()
  expect casts(quarrel, :desai, with_visitor(:nilesh, :desai)) == [[:mukesh, :nilesh]]
  expect casts(quarrel, :shah, with_visitor(:nilesh, :desai)).is_empty()
}

test "nobody fills two roles" {
  two_elders: List<List<Condition>> = [[:aged([:elder])], [:aged([:elder])]]
  expect casts(two_elders, :desai, Neighborhood.at_dawn()).is_empty()
  expect casts(two_elders, :desai, with_visitor(:kanu, :desai))
    == [[:hansa, :kanu], [:kanu, :hansa]]
  expect casts([[], [], []], :desai, with_visitor(:kanu, :desai)).size == 4 * 3 * 2
}

test "each condition picks out the right people" {
  day = with_visitor(:nilesh, :desai)
  expect casts([[:visiting]], :desai, day) == [[:nilesh]]
  expect casts([[:at_home, :lacks(:resents)]], :desai, day) == [[:kinjal]]
  expect casts([[:has(:leaving)], [:neighbor_of(:lead)]], :desai, day) == [[:kinjal, :nilesh]]
  expect casts([[:has(:leaving)], [:family_of(:lead)]], :desai, day)
    == [[:kinjal, :hansa], [:kinjal, :mukesh]]
  expect casts([[:visiting], [:at_peace_with(:lead)]], :desai, day)
    == [[:nilesh, :hansa], [:nilesh, :kinjal]]
  expect casts([[:family_of(:third)], []], :desai, day).is_empty()
}

test "a casting draws on the newest fact that meets each condition" {
  var day = Neighborhood.at_dawn()
  fresh = Fact { who: :mukesh, feeling: :resents, toward: :tuli, about: "the jar", cause: 0 }
  day.facts.push(fresh)
  casting = Casting {
    scene: scene_for([[:at_home, :has(:resents)]]),
    roof: :desai,
    cast: [:mukesh],
  }

  expect casting.grounds(day.facts) == [fresh]
}
