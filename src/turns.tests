import ./samples { mirrored, screw, shape }

test "there are 24 different turns" {
  expect Set.of(all.map(turn => turn.apply(Cube { x: 1, y: 2, z: 3 }))).size == 24
}

test "a shape with symmetries has fewer orientations" {
  expect orientations(grid.block(2, 2, 2)).size == 1
  expect orientations(grid.block(1, 2, 3)).size == 6
  expect orientations(screw()).size == 12
  expect orientations(shape("000 100 200 210")).size == 24
}

test "a screw is the same shape however it's turned, and is never its mirror image" (turn: Turn) {
  expect is_same_shape(screw(), turn.shape(screw()))
  expect not is_same_shape(screw(), turn.shape(mirrored(screw())))
}
