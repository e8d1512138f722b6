import random

// These are the winds' compass bearings, worked out apart from the table's columns.
fn bearing(wind: Wind) -> F64 { 45.0 * F64(Int(wind)) }

test "downwind means within 45 degrees of the wind's bearing" {
  wind = each(Wind.all)
  for from in Roof.all {
    for to in Roof.all {
      flight = F64(to.east - from.east).atan2(F64(to.north - from.north))
      is_close = (flight - bearing(wind).to_radians()).cos() > 0.707
      expect wind.carries(from, to) == (from != to and is_close)
    }
  }
}

test "each wind's name matches its direction" {
  wind = each(Wind.all)
  expect wind.toward.contains("north") == (wind.north == 1)
  expect wind.toward.contains("south") == (wind.north == -1)
  expect wind.toward.contains("east") == (wind.east == 1)
  expect wind.toward.contains("west") == (wind.east == -1)
}

expect Wind.to_east.roofs_downwind(:rathod) == [:shah, :mansuri, :patel, :macwan, :soni]
expect Wind.to_north.roofs_downwind(:shah).is_empty()

test "the next wind always has a roof ahead, and is at most a quarter turn away" {
  wind = each(Wind.all)
  kite = each(Roof.all)
  var rng = random.new(1)
  for _ in 0..40 {
    next = wind.next(kite, edit rng)
    expect not next.roofs_downwind(kite).is_empty()
    expect (Int(next) - Int(wind)).floor_mod(8) is 0 | 1 | 2 | 6 | 7
  }
}

test "the map marks the kite's roof" {
  expect map_lines(:patel) == [
    "     Desai       Shah        Mansuri",
    "     Rathod      .          [Patel]",
    "     Das         Soni        Macwan",
  ]
}

test "the map marks one roof, wherever the kite is" {
  kite = each(Roof.all)
  drawn = map_lines(kite).join("\n")
  expect drawn.contains("[{kite.family}]") and drawn.count("[") == 1
}
