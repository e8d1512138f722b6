import ./feelings { Feeling }
import ./helpers { pairs_with }
import ./transcript

test "who lists the people on the roof now, with their feelings" {
  var neighborhood = Neighborhood.at_dawn()
  neighborhood.visits[:kanu] = :shah
  neighborhood.visits[:tirth] = :das
  expect who(:shah, neighborhood) == [
    "",
    "On the Shah roof: Nileshbhai, Rupaben and Kanukaka.",
    "",
    "  hope:   Rupaben dreams of a lunchbox service.",
    "  grudge: Kanukaka has not forgiven Yusufchacha over the kite match of 1987.",
    "  hope:   Kanukaka was once famous for a whole day in the air on a single",
    "          kite.",
    "",
  ]
}

test "who matches the model, for any feeling, whoever holds it and wherever they are" {
  for facts in pairs_with(each(Feeling.all)) {
    told = transcript.blocks(who(:shah, Neighborhood { facts, visits: Map() }).join("\n"))
    expect told[1] == transcript.minds([:nilesh, :rupa, :tirth], facts)
  }
}
