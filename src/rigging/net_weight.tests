import ./samples { new_piece }
import ./units { Length, Weight }

data Rope { length_m: Length, weight_kg: Weight, is_chosen: Bool }

test "a floor never rules out what some of its pieces add up to" (ropes: List<Rope>, aim: Length) {
  pieces = ropes.map(rope => new_piece(1, :rope, rope.length_m, rope.weight_kg))
  for count in 1..=min(pieces.size, 8) {
    floor = Floor(pieces, count, aim)
    for from in 0..=ropes.size {
      chosen = ropes[from..].filter(rope => rope.is_chosen)
      (length, weight) = (chosen.sum(rope => rope.length_m), chosen.sum(rope => rope.weight_kg))
      expect floor.allows(chosen.size, from, length, weight)
    }
  }
}
