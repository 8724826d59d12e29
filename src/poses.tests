import ./samples { screw, shape }
import ./turns { Turn }

test "a flat piece is posed lying down, with its long side across the page" {
  expect grid.extent(best_pose(shape("000 001 002 012"))) == Cube { x: 3, y: 2, z: 1 }
}

test "a pose is the same piece, and gives away nothing of how it lay in the solid" (turn: Turn) {
  expect turns.is_same_shape(best_pose(turn.shape(screw())), screw())
  expect best_pose(turn.shape(screw())) == best_pose(screw())
}

test "a long piece lies across the page, where its plan has the most room" {
  piece = grid.block(2, 9, 1) + shape("001 011 121")
  expect grid.extent(best_pose(piece)) == Cube { x: 9, y: 2, z: 2 }
}
