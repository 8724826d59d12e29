import ./samples { shape }

test "a peg goes into a cup only through its mouth" (from: Direction) {
  cup = grid.block(3, 3, 2).filter(cube => cube != Cube { x: 1, y: 1, z: 1 })
  expect can_place(shape("111"), from, cup) == (from == :up)
}

test "a piece is blocked by a cube that's far along its path" {
  expect not slides_past(shape("000 100"), :right, shape("900"))
  expect slides_past(shape("000 100"), :left, shape("900"))
}

test "the table keeps a piece from coming up from below" {
  expect slides_past(shape("100"), :down, shape("000"))
  expect not can_place(shape("100"), :down, shape("000"))
}

test "a piece has to rest on something, and touch what's there" {
  expect can_place(shape("000"), :up, [])
  expect not can_place(shape("001"), :up, [])
  expect can_place(shape("001 101"), :up, shape("000"))
  expect not can_place(shape("101"), :up, shape("000 001"))
  expect not can_place(shape("200"), :up, shape("000"))
}
