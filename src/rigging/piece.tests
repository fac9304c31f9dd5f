import ./samples { new_piece }

fn strength_at(wear_percent: Wear) -> Kilonewtons {
  Piece { ..new_piece(1, :chain, 10, 100), wear_percent }.strength()
}

test "strength falls with the square of the thickness, and is rounded down" {
  expect strength_at(0) == 100
  expect strength_at(10) == 81
  expect strength_at(0.3) == 99.40
  expect strength_at(2.4) == 95.25
  expect strength_at(100) == 0
}
