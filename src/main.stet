// Follow the Cut Kite: a story of Ahmedabad's kite festival, told a line at a time.
import ./roofs

fn main() {
  for line in roofs.map_lines(:mansuri) { Console.print(line) }
}
