test "who lists the people on the roof now, with their feelings" {
  var neighborhood = Neighborhood.at_dawn()
  neighborhood.visits[:kanu] = :shah
  neighborhood.visits[:tirth] = :das
  expect who(:shah, neighborhood) == [
    "",
    "On the Shah roof: Nileshbhai, Rupaben and Kanukaka.",
    "",
    "  hope:   Rupaben dreams of a lunchbox service.",
    "  grudge: Kanukaka has not forgiven Yusufchacha over the kite match of 1987.",
    "  hope:   Kanukaka was once famous for a whole day in the air on a single",
    "          kite.",
    "",
  ]
}
