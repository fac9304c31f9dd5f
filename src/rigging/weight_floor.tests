import ./samples { new_piece }
import ./units { Length, Weight }

data Line { length_m: Length, weight_kg: Weight, is_chain: Bool, is_chosen: Bool }

test "a floor never rules out what some of its pieces add up to" (lines: List<Line>, aim: Length) {
  pieces = lines.map(
    line => new_piece(1, if line.is_chain { :chain } else { :rope }, line.length_m, line.weight_kg)
  )
  for count in 1..=min(pieces.size, 8) {
    floor = WeightFloor(pieces, count, aim)
    for from in 0..=lines.size {
      chosen = lines[from..].filter(line => line.is_chosen)
      (length, weight) = (chosen.sum(line => line.length_m), chosen.sum(line => line.weight_kg))
      expect floor.allows(Need { count: chosen.size }, from, length, weight)
      if chosen.any(line => line.is_chain) {
        expect floor.allows(Need { count: chosen.size, with_chain: true }, from, length, weight)
      }
    }
  }
}
