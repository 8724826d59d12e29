// The 24 ways to turn a shape in the hand. None of them is a reflection.
import ./grid { Cube, Direction }
import ./motions { spot }

pub type Spin = zero | quarter | half | three_quarters

// Tips a shape so that its `top` side faces up, and then spins it about the upright axis.
pub data Turn { top: Direction, spin: Spin }

pub const all: List<Turn> = Direction.all.flat_map(top => Spin.all.map(spin => Turn { top, spin }))

pub fn Turn.apply(self, cube: Cube) -> Cube {
  claim spot(result) == spot(cube).turned(self)

  Cube { x, y, z } = cube
  tipped = match @top {
    :up => cube
    :down => Cube { x, y: -y, z: -z }
    :front => Cube { x, y: z, z: -y }
    :back => Cube { x, y: -z, z: y }
    :right => Cube { x: -z, y, z: x }
    :left => Cube { x: z, y, z: -x }
  }

  match @spin {
    :zero => tipped
    :quarter => Cube { x: -tipped.y, y: tipped.x, z: tipped.z }
    :half => Cube { x: -tipped.x, y: -tipped.y, z: tipped.z }
    :three_quarters => Cube { x: tipped.y, y: -tipped.x, z: tipped.z }
  }
}

// Returns the shape after the turn, moved back to the origin.
pub fn Turn.shape(self, cubes: [Cube]) -> List<Cube> {
  grid.normalized(cubes.map(cube => @apply(cube)))
}

// Returns each different way that the shape can lie.
pub fn orientations(cubes: [Cube]) -> List<List<Cube>> {
  var found = List<List<Cube>>()
  for turn in all { found.push_unique(turn.shape(cubes)) }
  found
}

// Returns whether one shape can be turned and shifted onto the other.
pub fn is_same_shape(a: [Cube], b: [Cube]) -> Bool {
  a.size == b.size and orientations(a).has(grid.normalized(b))
}

// The signed volume that three vectors span. A mirror changes its sign.
spec fn handedness(a: Cube, b: Cube, c: Cube) -> Int {
  a.x * (b.y * c.z - b.z * c.y) - a.y * (b.x * c.z - b.z * c.x) + a.z * (b.x * c.y - b.y * c.x)
}

spec fn squared_distance(a: Cube, b: Cube) -> Int {
  (a.x - b.x) * (a.x - b.x) + (a.y - b.y) * (a.y - b.y) + (a.z - b.z) * (a.z - b.z)
}

pub proof fn never_mirrors(turn: Turn, a: Cube, b: Cube, c: Cube) {
  claim handedness(turn.apply(a), turn.apply(b), turn.apply(c)) == handedness(a, b, c)
}

pub proof fn never_bends(turn: Turn, a: Cube, b: Cube) {
  claim squared_distance(turn.apply(a), turn.apply(b)) == squared_distance(a, b)
}
