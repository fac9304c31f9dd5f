import random
import ./measures { by_length, by_shortfall, by_weight }
import ./samples { new_piece }
import ./units { Kilograms }

// Five connectors, and then eight lengths of chain or rope.
fn drawn_stock(edit rng: random.Rng) -> List<Piece> {
  List.filled_by(13, id => {
    if id < 5 {
      new_piece(id, :connector, Metres.units(rng.below(50)), Kilograms(1 + rng.below(9)))
    } else {
      (length, weight) = (200 + rng.below(5000), 100 + rng.below(40_000))
      new_piece(
        id,
        if rng.below(2) == 0 { :chain } else { :rope },
        Metres.units(length),
        Kilograms.units(weight),
      )
    }
  })
}

test "a floor never rules out the bounds that some line is right on" {
  var rng = random.new(1)
  for _ in 0..2_000 {
    stock = drawn_stock(edit rng)
    (count, piece) = (1 + rng.below(4), stock[5])
    length = Metres.units(100 + rng.below(cut.longest_part(piece).units - 99))
    part = (cut.split(piece, length) else panic("it's short enough")).first
    line = stock[..count + 1] + stock[6..5 + count] + [part]
    if not line.any(each => each.kind == :chain) { continue }

    total = line.sum(each => each.length_m)
    goal = Bounds {
      min_length: total,
      max_length: total,
      max_weight: line.sum(each => each.weight_kg),
    }

    spares = Spares(stock, total)
    for measure in [by_shortfall, by_length, by_weight, by_net_weight(rng.below(30_000))] {
      expect CutFloor(spares, measure).allows(piece, count, goal)
    }

    expect tightest(spares, piece, count, goal).allows(piece, count, goal)
  }
}

test "a floor sees that the light rope can't be used twice, nor do without chain" {
  rope = new_piece(1, :rope, 60, 6)
  stock = [rope, new_piece(2, :chain, 50, 500), new_piece(3, :chain, 50, 500)]
    + List.filled_by(3, at => new_piece(4 + at, :connector, 0, 1))
  spares = Spares(stock, 200)

  // The lightest 100 m are the whole rope and 40 m of chain, or else 50 m of each.
  (piece, least) = each((stock[1], Kilograms(409)), (rope, Kilograms(508)))
  goal = Bounds { min_length: 100, max_length: 200, max_weight: least }
  expect tightest(spares, piece, 2, goal).allows(piece, 2, goal)
  lighter = Bounds { ..goal, max_weight: least - 0.01 }
  expect not tightest(spares, piece, 2, lighter).allows(piece, 2, lighter)
}
