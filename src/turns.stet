// The 24 ways to turn a shape in the hand. motions.stet proves that none mirrors or bends it.
import ./grid { Cube, Direction, has_no_repeats, is_normal }
import ./motions { are_congruent, is_turned_copy, spot }

pub type Spin = zero | quarter | half | three_quarters

// Tips a shape so that its `top` side faces up, and then spins it about the upright axis.
pub data Turn { top: Direction, spin: Spin }

pub const all: List<Turn> = Direction.all.flat_map(top => Spin.all.map(spin => Turn { top, spin }))

pub fn Turn.apply(self, cube: Cube) -> Cube {
  // This is what makes `motions.never_mirrors` and `motions.never_bends` true of the code.
  claim spot(result) == spot(cube).turned(self)

  Cube { x, y, z } = cube
  tipped = match @top {
    :up => cube
    :down => Cube { x, y: -y, z: -z }
    :front => Cube { x, y: z, z: -y }
    :back => Cube { x, y: -z, z: y }
    :right => Cube { x: -z, y, z: x }
    :left => Cube { x: z, y, z: -x }
  }

  match @spin {
    :zero => tipped
    :quarter => Cube { x: -tipped.y, y: tipped.x, z: tipped.z }
    :half => Cube { x: -tipped.x, y: -tipped.y, z: tipped.z }
    :three_quarters => Cube { x: tipped.y, y: -tipped.x, z: tipped.z }
  }
}

// Returns the shape after a turn about the origin, with its cubes in the same order.
pub fn Turn.about_origin(self, cubes: [Cube]) -> List<Cube> {
  claim motions.turning(self).moves_each(cubes, result)

  cubes.map(cube => @apply(cube))
}

// Returns the shape after the turn, moved back to the origin.
pub fn Turn.shape(self, cubes: [Cube]) -> List<Cube> {
  claim is_turned_copy(cubes, self, result)
  claim if has_no_repeats(cubes) { is_normal(result) }

  turned = @about_origin(cubes)
  moved = grid.normalized(turned)
  proof motions.turn_then_shift(cubes, self, turned, moved)
  moved
}

// Returns each different way that the shape can lie.
pub fn orientations(cubes: [Cube]) -> List<List<Cube>> {
  // None is a mirror image, and no turn is left out.
  claim every pose in result { are_congruent(cubes, pose) }
  claim every turn: Turn {
    any pose in result { is_turned_copy(cubes, turn, pose) }
  }

  claim if has_no_repeats(cubes) {
    every pose in result { is_normal(pose) }
  }

  var found = List<List<Cube>>()
  for at, turn in all {
    invariant every earlier in 0..at {
      any pose in found { is_turned_copy(cubes, all[earlier], pose) }
    }

    found.push_unique(turn.shape(cubes))
  }

  prove every turn: Turn { all.has(turn) }
  found
}

// Returns whether one shape can be turned and shifted onto the other.
pub fn is_same_shape(a: [Cube], b: [Cube]) -> Bool {
  claim if result { are_congruent(a, b) }
  claim if has_no_repeats(a) and has_no_repeats(b) and are_congruent(a, b) { result }

  spec is_match = has_no_repeats(a) and has_no_repeats(b) and are_congruent(a, b)
  proof if is_match { motions.congruent_shapes_have_one_size(a, b) }
  if a.size != b.size { return false }

  poses = orientations(a)
  wanted = grid.normalized(b)
  proof if is_match { motions.congruence_chains(a, b, wanted) }
  prove every turn: Turn {
    every pose in poses {
      if is_match and is_turned_copy(a, turn, pose) and is_turned_copy(a, turn, wanted) {
        pose == wanted
      }
    }
  } by {
    motions.same_turn_leaves_a_shift(a, turn, pose, wanted)
    motions.shifted_normal_shapes_are_equal(pose, wanted)
  }

  prove if is_match {
    any turn: Turn { is_turned_copy(a, turn, wanted) }
  }

  poses.has(wanted)
}
