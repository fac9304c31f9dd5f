import ./samples { new_piece }

fn Parts.figures(self) -> List<(Metres, Kilograms)> {
  [@first, @rest].map(part => (part.length_m, part.weight_kg))
}

test "the first part's weight is rounded up, and the rest has what remains" {
  expect split(new_piece(1, :chain, 55, 800), 25.7)?.figures() == [(25.7, 373.82), (29.3, 426.18)]
  expect split(new_piece(1, :chain, 55, 800), 27.5)?.figures() == [(27.5, 400), (27.5, 400)]
  expect split(new_piece(1, :rope, 100, 10), 0.01)?.figures() == [(0.01, 0.01), (99.99, 9.99)]
}

test "a cut has to leave both parts some length and some weight" {
  rope = new_piece(1, :rope, 100, 10)
  expect split(rope, 99.9)?.figures() == [(99.9, 9.99), (0.1, 0.01)]
  expect split(rope, each(0, 99.91, 100, 100.01)) is none
  expect split(new_piece(1, :rope, 100, 0.01), 50) is none
}

test "the largest piece that can be recorded can be cut" {
  expect split(new_piece(1, :chain, 100_000, 1_000_000), 99_999.99)?.figures()
    == [(99_999.99, 999_999.9), (0.01, 0.1)]
}
