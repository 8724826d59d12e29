// What claims mean by moving a shape in the hand. None of this runs, and its numbers have no limit.
import ./grid { Cube }
import ./turns { Turn }

part proofs/motions

pub spec data Spot { x: Int, y: Int, z: Int }

pub spec fn spot(cube: Cube) -> Spot { Spot { x: cube.x, y: cube.y, z: cube.z } }

pub spec fn Spot.plus(self, other: Spot) -> Spot {
  Spot { x: @x + other.x, y: @y + other.y, z: @z + other.z }
}

pub spec fn Spot.negated(self) -> Spot { Spot { x: -@x, y: -@y, z: -@z } }

pub spec fn Spot.minus(self, other: Spot) -> Spot { @plus(other.negated()) }

pub spec fn Spot.turned(self, turn: Turn) -> Spot {
  opaque
  (x, y, z) = match turn.top {
    :up => (@x, @y, @z)
    :down => (@x, -@y, -@z)
    :front => (@x, @z, -@y)
    :back => (@x, -@z, @y)
    :right => (-@z, @y, @x)
    :left => (@z, @y, -@x)
  }

  match turn.spin {
    :zero => Spot { x, y, z }
    :quarter => Spot { x: -y, y: x, z }
    :half => Spot { x: -x, y: -y, z }
    :three_quarters => Spot { x: y, y: -x, z }
  }
}

// A turn, and then a shift. The lemmas at the end show that these are just the moves that neither
// bend nor mirror.
pub spec data Motion { turn: Turn, shift: Spot }

pub const upright = Turn { top: :up, spin: :zero }

pub spec fn shifting(shift: Spot) -> Motion { Motion { turn: upright, shift } }

pub spec fn staying() -> Motion { turning(upright) }

pub spec fn turning(turn: Turn) -> Motion { Motion { turn, shift: Spot { x: 0, y: 0, z: 0 } } }

pub spec fn Motion.apply(self, point: Spot) -> Spot { point.turned(@turn).plus(@shift) }

pub spec fn Motion.moves(self, from: Cube, to: Cube) -> Bool {
  opaque
  @apply(spot(from)) == spot(to)
}

pub spec fn Motion.moves_each(self, from: [Cube], to: [Cube]) -> Bool {
  from.size == to.size and every index in 0..from.size { @moves(from[index], to[index]) }
}

// Whether the motion puts the first shape exactly where the second is.
pub spec fn Motion.carries(self, from: [Cube], to: [Cube]) -> Bool {
  opaque
  (every a in from {
    any b in to { @moves(a, b) }
  })
    and every b in to {
      any a in from { @moves(a, b) }
    }
}

// Whether one shape can be turned and shifted onto the other, with no mirror.
pub spec fn are_congruent(a: [Cube], b: [Cube]) -> Bool {
  any motion: Motion { motion.carries(a, b) }
}

// Whether the second shape is the first after this turn and some shift.
pub spec fn is_turned_copy(from: [Cube], turn: Turn, to: [Cube]) -> Bool {
  any motion: Motion { motion.turn == turn and motion.carries(from, to) }
}

// The signed volume that three corners span from a fourth. A mirror changes its sign.
spec fn handedness(corner: Spot, first: Spot, second: Spot, third: Spot) -> Int {
  volume(first.minus(corner), second.minus(corner), third.minus(corner))
}

spec fn volume(a: Spot, b: Spot, c: Spot) -> Int {
  a.x * (b.y * c.z - b.z * c.y) - a.y * (b.x * c.z - b.z * c.x) + a.z * (b.x * c.y - b.y * c.x)
}

spec fn Spot.squared_length(self) -> Int { @x * @x + @y * @y + @z * @z }

pub proof fn never_mirrors(motion: Motion, a: Spot, b: Spot, c: Spot, d: Spot) {
  claim handedness(motion.apply(a), motion.apply(b), motion.apply(c), motion.apply(d))
    == handedness(a, b, c, d)

  turns_differences(motion, b, a)
  turns_differences(motion, c, a)
  turns_differences(motion, d, a)
  keeps_volume(motion.turn, b.minus(a), c.minus(a), d.minus(a))
}

pub proof fn never_bends(motion: Motion, a: Spot, b: Spot) {
  claim motion.apply(a).minus(motion.apply(b)).squared_length() == a.minus(b).squared_length()

  keeps_length(motion.turn, a.minus(b))
}

// A rotation of the grid takes the three axes to a right-handed set of unit steps. Each is a Turn.
pub proof fn no_rotation_is_missing(x: Spot, y: Spot, z: Spot) {
  require x.is_unit_step(), y.is_unit_step(), z.is_unit_step(), volume(x, y, z) == 1
  claim any turn: Turn { takes_axes_to(turn, x, y, z) }

  prove takes_axes_to(turn_for(x, y, z), x, y, z)
}

spec fn Spot.is_unit_step(self) -> Bool { @x.abs() + @y.abs() + @z.abs() == 1 }

spec fn takes_axes_to(turn: Turn, x: Spot, y: Spot, z: Spot) -> Bool {
  Spot { x: 1, y: 0, z: 0 }.turned(turn) == x
    and Spot { x: 0, y: 1, z: 0 }.turned(turn) == y
    and Spot { x: 0, y: 0, z: 1 }.turned(turn) == z
}
