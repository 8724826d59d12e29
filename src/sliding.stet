// The rules for putting a piece in place by hand, at a table.
import ./grid { Cube, Direction }

// The piece ends up at `cubes`. It starts far away on the `from` side, and moves in a straight
// line.
pub data Step { cubes: List<Cube>, from: Direction }

// Whether a cube that's drawn back by this distance is where another one is. Whole distances are
// enough, since between two of them a cube only covers parts of those two cells.
pub spec fn collides(cube: Cube, from: Direction, distance: Int, other: Cube) -> Bool {
  other.x == cube.x + from.x * distance
    and other.y == cube.y + from.y * distance
    and other.z == cube.z + from.z * distance
}

spec fn gap(cube: Cube, from: Direction, other: Cube) -> Int {
  from.x * (other.x - cube.x) + from.y * (other.y - cube.y) + from.z * (other.z - cube.z)
}

// Returns whether `other` is anywhere on the line that `cube` slides in along.
pub fn is_in_way(cube: Cube, from: Direction, other: Cube) -> Bool {
  claim result or every distance: Size { not collides(cube, from, distance, other) }

  // It raises no false alarms.
  claim if result {
    gap(cube, from, other) >= 0 and collides(cube, from, gap(cube, from, other), other)
  }

  match from {
    :right => other.y == cube.y and other.z == cube.z and other.x >= cube.x
    :left => other.y == cube.y and other.z == cube.z and other.x <= cube.x
    :back => other.x == cube.x and other.z == cube.z and other.y >= cube.y
    :front => other.x == cube.x and other.z == cube.z and other.y <= cube.y
    :up => other.x == cube.x and other.y == cube.y and other.z >= cube.z
    :down => other.x == cube.x and other.y == cube.y and other.z <= cube.z
  }
}

pub fn slides_past(piece: [Cube], from: Direction, placed: [Cube]) -> Bool {
  piece.all(cube => placed.all(other => not is_in_way(cube, from, other)))
}

// Returns whether the cube sits on the table, or on a cube that's in place.
pub fn is_supported(cube: Cube, placed: [Cube]) -> Bool {
  cube.z == 0 or placed.has(cube.moved(:down))
}

pub spec fn meets(piece: [Cube], placed: [Cube]) -> Bool {
  any cube in piece {
    any other in placed { grid.share_a_face(cube, other) }
  }
}

// A piece that touched nothing would have to be positioned by eye.
pub fn touches(piece: [Cube], placed: [Cube]) -> Bool {
  claim result == meets(piece, placed)

  piece.any(cube => Direction.all.any(side => placed.has(cube.moved(side))))
}

// Returns whether hands can put the piece in, given the cubes that are already in place.
pub fn can_place(piece: [Cube], from: Direction, placed: [Cube]) -> Bool {
  from != :down
    and slides_past(piece, from, placed)
    and piece.any(cube => is_supported(cube, placed))
    and (placed.is_empty() or touches(piece, placed))
}

// Returns the cubes that these steps put in place.
pub fn placed_by(steps: [Step]) -> List<Cube> {
  // A puzzle's claims are worded with this, so they'd overlook any cube that it left out.
  claim every cube: Cube {
    result.has(cube) == any step in steps { step.cubes.has(cube) }
  }

  steps.flat_map(step => copy step.cubes)
}

pub spec fn ends_with_size(steps: [Step], size: Int) -> Bool {
  steps.last() is some(step) and step.cubes.size == size
}

pub fn pieces_of(steps: [Step]) -> List<List<Cube>> { steps.map(step => step.cubes) }
