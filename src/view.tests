const origin = Cube { x: 0, y: 0, z: 0 }

// A mirrored view would turn each of these clockwise.
test "the view isn't mirrored" (face: Face) {
  outline = corners(origin, face)
  expect is_right_of(outline[0], outline[2], outline[1])
}

type Offset = Int where -6 <= it <= 6

test "of two cubes that overlap on the page, the one in front is nearer" (
  x: Offset,
  y: Offset,
  z: Offset,
  face: Face,
) {
  other = Cube { x, y, z }
  outline = corners(origin, face)
  if other == origin or not covers(other, midpoint(outline[0], outline[2])) { return }
  is_in_front = x >= 0 and y <= 0 and z >= 0
  expect if is_in_front { nearness(other) > 0 } else { nearness(other) < 0 }
}
