// How cubes look from the front right and above. The view isn't isometric, since that would put
// cubes exactly behind one another.
import ./balance
import ./grid { Cube }
import ./motions
import ./turns { Turn }

// A place in a drawing, where y runs down the page. A cube's edge is about 30 long.
pub data Point { x: Int, y: Int }

// Returns where the cube's low corner is drawn.
pub fn project(cube: Cube) -> Point {
  Point { x: 26 * cube.x + 15 * cube.y, y: 8 * cube.x - 13 * cube.y - 26 * cube.z }
}

// A cube can only hide one that's less near.
pub fn nearness(cube: Cube) -> Int { cube.x - cube.y + cube.z }

// The faces that can be seen.
pub type Face = top | front | right

// Returns the face's corners, counterclockwise as seen from outside the cube.
pub fn corners(cube: Cube, face: Face) -> List<Point> {
  offsets = match face {
    :top => [(0, 0, 1), (1, 0, 1), (1, 1, 1), (0, 1, 1)]
    :front => [(0, 0, 0), (1, 0, 0), (1, 0, 1), (0, 0, 1)]
    :right => [(1, 0, 0), (1, 1, 0), (1, 1, 1), (1, 0, 1)]
  }

  offsets.map(((x, y, z)) => project(cube.plus(Cube { x, y, z })))
}

pub fn midpoint(a: Point, b: Point) -> Point { Point { x: (a.x + b.x) / 2, y: (a.y + b.y) / 2 } }

fn Point.times(self, zoom: Int) -> Point { Point { x: @x * zoom, y: @y * zoom } }

// Returns whether the point is in the cube's outline, when that's drawn `zoom` times as large.
pub fn covers(cube: Cube, point: Point, zoom: Int = 1) -> Bool {
  Face.all.any(face => {
    outline = corners(cube, face)
    every index in 0..4 {
      not is_right_of(outline[index].times(zoom), outline[(index + 1) % 4].times(zoom), point)
    }
  })
}

fn is_right_of(from: Point, to: Point, point: Point) -> Bool {
  (to.x - from.x) * (point.y - from.y) > (to.y - from.y) * (point.x - from.x)
}

// Returns whether the middle of one of the cube's faces shows, when it's drawn with the others. The
// middle is rounded to a whole point, so it takes a zoom of 2 to be exact.
pub fn is_visible(cube: Cube, cubes: [Cube], zoom: Int = 1) -> Bool {
  Face.all.any(face => {
    outline = corners(cube, face)
    middle = midpoint(outline[0].times(zoom), outline[2].times(zoom))
    not cubes.any(other => nearness(other) > nearness(cube) and covers(other, middle, zoom))
  })
}

// Returns whether the middle of none of the piece's faces shows, when it's drawn with the others.
pub fn is_hidden(piece: [Cube], others: [Cube]) -> Bool {
  scene = copy piece + others
  not piece.any(cube => is_visible(cube, scene, zoom: 2))
}

// Shows a shape from behind.
pub const about_face = Turn { top: :up, spin: :half }

// Turns a piece to lie the way that's easiest to copy from a drawing of each side.
pub fn best_pose(piece: [Cube]) -> List<Cube> {
  claim motions.are_congruent(piece, result)

  poses = turns.orientations(piece).sorted()
  poses.min_by(pose => pose_faults(pose)) else panic("every shape has an orientation")
}

// Lists what makes a pose hard to read, worst first.
fn pose_faults(pose: [Cube]) -> List<Int> {
  behind = about_face.in_place(pose)
  var never_seen = 0, seen_once = 0
  for index, cube in pose {
    views = [is_visible(cube, pose), is_visible(behind[index], behind)].count(shows => shows)
    if views == 0 { never_seen += 1 }
    if views == 1 { seen_once += 1 }
  }

  size = grid.extent(pose)
  tips = if balance.stands([copy pose]) { 0 } else { 1 }
  [never_seen, size.z, tips, pose.sum(cube => cube.z), size.y, seen_once]
}
