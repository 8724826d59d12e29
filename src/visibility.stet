// Whether something can be seen in a drawing. Three jobs ask that, and each has its own test, of
// whether a nearer cube covers some middle:
// - `is_piece_hidden` picks a step's viewpoint, by the exact middles of the piece's faces.
// - `shows_in_pose` picks a piece's pose, by the rounded middles of a cube's faces.
// - `is_arrow_hidden_at` picks an arrow's path, by the rounded middle of each place along it.
//
// The rounding isn't a bug to fix. It now and then misjudges a middle that's within half a point of
// an edge, which is harmless where the test only ranks choices. But every seed's poses and arrows
// depend on it, and those have to stay as they were printed. New code should use the exact test.
import ./grid { Cube }
import ./view { Face, Point }

// Returns whether the middle of none of the piece's faces shows, when it's drawn with the others.
pub fn is_piece_hidden(piece: [Cube], others: [Cube]) -> Bool {
  scene = copy piece + others
  piece.all(cube => Face.all.all(face => {
    (a, b) = diagonal(cube, face)
    scene.any(other => is_nearer(other, cube) and view.covers_exact_midpoint(other, a, b))
  }))
}

// Returns whether the rounded middle of one of the cube's faces shows. Someone may have glued their
// pieces from an earlier printout, so this must never give another answer.
pub fn shows_in_pose(cube: Cube, pose: [Cube]) -> Bool {
  Face.all.any(face => {
    (a, b) = diagonal(cube, face)
    not is_covered(cube, view.midpoint(a, b), pose)
  })
}

// An arrow runs through the middle of each place on its path, and not along a face.
pub fn is_arrow_hidden_at(spot: Cube, scene: [Cube]) -> Bool {
  far_corner = spot.plus(Cube { x: 1, y: 1, z: 1 })
  is_covered(spot, view.midpoint(view.project(spot), view.project(far_corner)), scene)
}

fn diagonal(cube: Cube, face: Face) -> (Point, Point) {
  outline = view.corners(cube, face)
  (outline[0], outline[2])
}

fn is_nearer(other: Cube, cube: Cube) -> Bool { view.nearness(other) > view.nearness(cube) }

// Returns whether the scene has a cube in front of this point of `cube`.
fn is_covered(cube: Cube, point: Point, scene: [Cube]) -> Bool {
  scene.any(other => is_nearer(other, cube) and view.covers(other, point))
}
