// How cubes look from the front right and above. The view isn't isometric, since that would put
// cubes exactly behind one another.
import ./grid { Cube }
import ./turns { Turn }

// A place in a drawing, where y runs down the page. A cube's edge is about 30 long.
pub data Point { x: Int, y: Int }

// Returns where the cube's low corner is drawn.
pub fn project(cube: Cube) -> Point {
  Point { x: 26 * cube.x + 15 * cube.y, y: 8 * cube.x - 13 * cube.y - 26 * cube.z }
}

// A cube can only hide one that's less near.
pub fn nearness(cube: Cube) -> Int { cube.x - cube.y + cube.z }

// The faces that can be seen.
pub type Face = top | front | right

// Returns the face's corners, counterclockwise as seen from outside the cube.
pub fn corners(cube: Cube, face: Face) -> List<Point> {
  offsets = match face {
    :top => [(0, 0, 1), (1, 0, 1), (1, 1, 1), (0, 1, 1)]
    :front => [(0, 0, 0), (1, 0, 0), (1, 0, 1), (0, 0, 1)]
    :right => [(1, 0, 0), (1, 1, 0), (1, 1, 1), (1, 0, 1)]
  }

  offsets.map(((x, y, z)) => project(cube.plus(Cube { x, y, z })))
}

// It rounds toward zero, to a whole point.
pub fn midpoint(a: Point, b: Point) -> Point { Point { x: (a.x + b.x) / 2, y: (a.y + b.y) / 2 } }

// Returns whether the point is in the cube's outline.
pub fn covers(cube: Cube, point: Point) -> Bool { covers_exact_midpoint(cube, point, point) }

// At twice the size, the point halfway between `a` and `b` needs no rounding.
pub fn covers_exact_midpoint(cube: Cube, a: Point, b: Point) -> Bool {
  middle = Point { x: a.x + b.x, y: a.y + b.y }
  Face.all.any(face => {
    outline = corners(cube, face)
    every index in 0..4 {
      not is_right_of(outline[index].doubled(), outline[(index + 1) % 4].doubled(), middle)
    }
  })
}

fn Point.doubled(self) -> Point { Point { x: @x * 2, y: @y * 2 } }

fn is_right_of(from: Point, to: Point, point: Point) -> Bool {
  (to.x - from.x) * (point.y - from.y) > (to.y - from.y) * (point.x - from.x)
}

// Shows a shape from behind.
pub const about_face = Turn { top: :up, spin: :half }
