import ./feelings { Feeling }
import ./helpers { pairs_with }
import ./library
import ./transcript

fn day_after(seed: Int, picks: [Size]) -> Story {
  var day = Story(library.all, seed)
  for picked in picks { day.decide(picked) }
  day
}

test "a reader who leaves at once is credited with nothing, but has met someone" (seed: Int) {
  told = lines(day_after(seed, []))
  expect told.all(line => not line.starts_with("  * "))
  expect told[1] == "The day goes on without you."
  expect not gather(day_after(seed, [])).is_empty()
}

test "a house shows what the day changed, or else one thing that it didn't" {
  old_grudge = Fact { who: :kanu, feeling: :resents, toward: :yusuf, about: "1987" }
  debt = Fact { who: :paresh, feeling: :in_debt, about: "the loan" }
  new_grudge = Fact { who: :hetal, feeling: :resents, toward: :tuli, about: "the jar", cause: 2 }
  expect news_at(:soni, [old_grudge, debt]) == [old_grudge]
  expect news_at(:soni, [old_grudge, debt, new_grudge]) == [new_grudge]
  expect news_at(:das, [old_grudge, debt, new_grudge]).is_empty()
}

test "a house's news matches the model, for any feeling, whoever holds it and since when" {
  roof = each(Roof.shah, Roof.desai)
  for facts in pairs_with(each(Feeling.all)) {
    house = Household { roof, credits: [], news: news_at(roof, facts) }
    expect tell_news(house).join(" ") == transcript.tidings(roof, facts)
  }
}

test "each house's lanterns name the family" {
  roof = each(Roof.all)
  expect lanterns(roof).starts_with("The {roof.family}")
}
