import ./samples { screw, shape }

const origin = Cube { x: 0, y: 0, z: 0 }

// A mirrored view would turn each of these clockwise.
test "the view isn't mirrored" (face: Face) {
  outline = corners(origin, face)
  expect is_right_of(outline[0], outline[2], outline[1])
}

type Offset = Int where -6 <= it <= 6

test "of two cubes that overlap on the page, the one in front is nearer" (
  x: Offset,
  y: Offset,
  z: Offset,
  face: Face,
) {
  other = Cube { x, y, z }
  outline = corners(origin, face)
  if other == origin or not covers(other, midpoint(outline[0], outline[2])) { return }
  is_in_front = x >= 0 and y <= 0 and z >= 0
  expect if is_in_front { nearness(other) > 0 } else { nearness(other) < 0 }
}

test "a block shows just the cubes on its top, front and right" {
  block = grid.block(3, 3, 3)
  for cube in block {
    expect is_visible(cube, block) == (cube.z == 2 or cube.y == 0 or cube.x == 2)
  }
}

test "a flat piece is posed lying down, with its long side across the page" {
  expect grid.extent(best_pose(shape("000 001 002 012"))) == Cube { x: 3, y: 2, z: 1 }
}

test "a pose is the same piece, and gives away nothing of how it lay in the solid" (turn: Turn) {
  expect turns.is_same_shape(best_pose(turn.shape(screw())), screw())
  expect best_pose(turn.shape(screw())) == best_pose(screw())
}

test "a long piece lies across the page, where its plan has the most room" {
  piece = grid.block(2, 9, 1) + shape("001 011 121")
  expect grid.extent(best_pose(piece)) == Cube { x: 9, y: 2, z: 2 }
}

test "a piece is hidden unless one of its cubes shows" {
  (piece, hides) = each((shape("020 120 010"), true), (shape("020 120 220"), false))
  expect is_hidden(piece, grid.block(3, 3, 3).filter(cube => not piece.has(cube))) == hides
}

// The middle of the cube's top is less than half a point from the edge between these two.
test "a piece is hidden only by a cube that really covers a face's middle" {
  expect is_hidden(shape("020"), shape("010 120 112"))
  expect not is_hidden(shape("020"), shape("010 120 101"))
}
