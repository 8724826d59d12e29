import ./samples { shape }

test "a block shows just the cubes on its top, front and right" {
  block = grid.block(3, 3, 3)
  for cube in block {
    expect shows_in_pose(cube, block) == (cube.z == 2 or cube.y == 0 or cube.x == 2)
  }
}

test "a piece is hidden unless one of its cubes shows" {
  (piece, hides) = each((shape("020 120 010"), true), (shape("020 120 220"), false))
  expect is_piece_hidden(piece, grid.block(3, 3, 3).filter(cube => not piece.has(cube))) == hides
}

// The middle of the cube's top is less than half a point from the edge between these two.
test "a piece is hidden only by a cube that really covers a face's middle" {
  expect is_piece_hidden(shape("020"), shape("010 120 112"))
  expect not is_piece_hidden(shape("020"), shape("010 120 101"))
}

// Making this exact would change the poses that seeds give.
test "a pose goes by the rounded middle, even where the exact one shows" {
  expect not is_piece_hidden(shape("020"), shape("010 120 101"))
  expect not shows_in_pose(Cube { x: 0, y: 2, z: 0 }, shape("020 010 120 101"))
}
