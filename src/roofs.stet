// The map of the neighborhood, and the wind that blows over it.
import random

// Eight houses stand around a small square. Each is named for its family, and `east` and `north`
// say where it is from the middle of the square.
pub table Roof | family: Str | east: Int | north: Int {
  desai        | "Desai"     | -1        | 1
  shah         | "Shah"      | 0         | 1
  mansuri      | "Mansuri"   | 1         | 1
  patel        | "Patel"     | 1         | 0
  macwan       | "Macwan"    | 1         | -1
  soni         | "Soni"      | 0         | -1
  das          | "Das"       | -1        | -1
  rathod       | "Rathod"    | -1        | 0
}

// A wind is named for where it blows to, and not where it comes from. The rows go clockwise.
pub table Wind | toward: Str  | east: Int | north: Int {
  to_north     | "north"      | 0         | 1
  to_northeast | "north-east" | 1         | 1
  to_east      | "east"       | 1         | 0
  to_southeast | "south-east" | 1         | -1
  to_south     | "south"      | 0         | -1
  to_southwest | "south-west" | -1        | -1
  to_west      | "west"       | -1        | 0
  to_northwest | "north-west" | -1        | 1
}

// Whether a loose kite can drift from one roof to the other: at most 45 degrees off the wind.
pub fn Wind.carries(self, from: Roof, to: Roof) -> Bool {
  // The kite never stays put, and never loses ground against the wind on either axis.
  claim if result { from != to }
  claim if result {
    (to.east - from.east) * @east >= 0 and (to.north - from.north) * @north >= 0
  }

  claim result == is_within_45_degrees(to.east - from.east, to.north - from.north, self)

  east = to.east - from.east
  north = to.north - from.north
  along = east * @east + north * @north
  across = east * @north - north * @east
  along > 0 and across.abs() <= along
}

// The cosine of the angle between the flight and the wind is positive, and its square is at least
// a half.
spec fn is_within_45_degrees(east: Int, north: Int, wind: Wind) -> Bool {
  dot = east * wind.east + north * wind.north
  flight_squared = east * east + north * north
  wind_squared = wind.east * wind.east + wind.north * wind.north
  dot > 0 and 2 * dot * dot >= flight_squared * wind_squared
}

pub fn Wind.roofs_downwind(self, from: Roof) -> List<Roof> {
  claim every roof: Roof { result.has(roof) == @carries(from, roof) }

  Roof.all.filter(roof => @carries(from, roof))
}

fn Wind.turned(self, eighths: Int) -> Wind { Wind.all[(Int(self) + eighths).floor_mod(8)] }

pub spec fn is_within_quarter_turn(a: Wind, b: Wind) -> Bool {
  a.east * b.east + a.north * b.north >= 0
}

// Returns the next hour's wind. It holds or turns a little, and turns further only if it would
// otherwise take the kite out of the neighborhood.
pub fn Wind.next(self, kite: Roof, edit rng: random.Rng) -> Wind {
  claim never panics
  claim any roof: Roof { result.carries(kite, roof) }
  claim is_within_quarter_turn(result, self)

  side = if rng.chance(0.5) { 1 } else { -1 }
  first_try = if rng.chance(0.8) { 0 } else { side }
  proof has_way_out(self, kite)
  for eighths in [first_try, 0, side, -side, 2 * side, -2 * side] {
    wind = @turned(eighths)
    if wind.has_roof_ahead(kite) { return wind }
  }

  panic("every roof has another within a quarter turn of any wind")
}

fn Wind.has_roof_ahead(self, kite: Roof) -> Bool { Roof.all.any(roof => @carries(kite, roof)) }

proof fn has_way_out(wind: Wind, kite: Roof) {
  claim any eighths in [0, 2, -2] { wind.turned(eighths).has_roof_ahead(kite) }
}

// Draws the roofs with north at the top, and brackets around the one that has the kite.
pub fn map_lines(kite: Roof) -> List<Text> {
  [1, 0, -1].map(north => {
    cells = [-1, 0, 1].map(east => map_cell(east, north, kite).pad_end(12))
    "    {cells.join("").trim_end()}"
  })
}

fn map_cell(east: Int, north: Int, kite: Roof) -> Text {
  roof = Roof.all.first_where(roof => roof.east == east and roof.north == north) else return " ."
  if roof == kite { "[{roof.family}]" } else { " {roof.family}" }
}
