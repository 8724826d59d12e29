// Finds where in a solid a piece can go.
import ./grid { Cube }
import ./masks { Mask }
import ./motions { Motion, are_congruent, is_turned_copy, shifting, spot, upright }
import ./solid { Solid }
import ./turns { Turn }

part proofs/places

pub spec fn is_place(whole: [Cube], piece: [Cube], mask: Mask) -> Bool {
  mask.is_within(whole.size) and are_congruent(piece, mask.cubes(whole))
}

// Returns every place in the solid where the piece fits, in any orientation.
pub fn of(target: Solid, piece: [Cube]) -> List<Mask> {
  // No place needs a mirror, and none is missed.
  claim every mask in result { is_place(target.cubes, piece, mask) }
  claim every mask: Mask {
    if is_place(target.cubes, piece, mask) { result.has(mask) }
  }

  lookup = Lookup(target)
  shapes = turns.orientations(piece)
  var found = List<Mask>()
  for at, shape in shapes {
    invariant every mask: Mask {
      found.has(mask) == any earlier in 0..at { is_shift_of(target.cubes, shapes[earlier], mask) }
    }

    found += lookup.shifts(shape)
  }

  prove every mask: Mask { found.has(mask) == is_place(target.cubes, piece, mask) } by {
    places_are_shifted_orientations(target.cubes, piece, shapes, mask)
  }

  found
}

// Where each cube is in a solid's list.
type Lookup { cubes: List<Cube>, index_of: Map<Cube, Int> }
  claim @cubes.size <= masks.capacity and grid.has_no_repeats(@cubes)
  claim every cube in @cubes { @index_of.has(cube) }
  claim every cube, index in @index_of { @cubes.get(index) == cube }

fn Lookup.new(target: Solid) -> Lookup {
  claim result.cubes == target.cubes

  var index_of = Map<Cube, Int>()
  for index, cube in target.cubes { index_of[cube] = index }
  Lookup { cubes: target.cubes, index_of }
}

spec fn is_shift_of(whole: [Cube], shape: [Cube], mask: Mask) -> Bool {
  opaque
  mask.is_within(whole.size) and is_turned_copy(shape, upright, mask.cubes(whole))
}

spec fn lands_on(whole: [Cube], shape: [Cube], motion: Motion, mask: Mask) -> Bool {
  mask.is_within(whole.size) and motion.carries(shape, mask.cubes(whole))
}

// Returns every place where the shape fits without being turned.
fn Lookup.shifts(self, shape: [Cube]) -> List<Mask> {
  require shape.size > 0
  claim every mask: Mask { result.has(mask) == is_shift_of(@cubes, shape, mask) }

  var found = List<Mask>()
  for at, anchor in @cubes {
    invariant every mask in found { is_shift_of(@cubes, shape, mask) }
    invariant every earlier in 0..at {
      every mask: Mask {
        if lands_on(@cubes, shape, shift_between(shape[0], @cubes[earlier]), mask) {
          found.has(mask)
        }
      }
    }

    shift = anchor.minus(shape[0])
    if @mask_of(shape, shift) is some(mask) {
      prove every other: Mask {
        if lands_on(@cubes, shape, shifting(spot(shift)), other) { other == mask }
      } by {
        lands_on_one_mask(@cubes, shape, shifting(spot(shift)), other, mask)
      }

      found.push(mask)
    }
  }

  prove every mask: Mask {
    if is_shift_of(@cubes, shape, mask) { found.has(mask) }
  } by {
    has_an_anchor(@cubes, shape, mask)
  }

  found
}

// Returns none if the shifted shape sticks out of the solid.
fn Lookup.mask_of(self, shape: [Cube], shift: Cube) -> Mask? {
  spec motion = shifting(spot(shift))
  claim if result is some(mask) { lands_on(@cubes, shape, motion, mask) }
  claim if result is none {
    every mask: Mask { not lands_on(@cubes, shape, motion, mask) }
  }

  var mask = Mask {}
  for at, cube in shape {
    invariant every index in 0..masks.capacity {
      if mask.holds(index) {
        index < @cubes.size and any earlier in 0..at { motion.moves(shape[earlier], @cubes[index]) }
      }
    }

    invariant every earlier in 0..at {
      any index in 0..@cubes.size {
        mask.holds(index) and motion.moves(shape[earlier], @cubes[index])
      }
    }

    moved = cube.plus(shift)
    prove motion.moves(cube, moved)
    mask = mask.plus(try @index_of.get(moved))
  }

  mask
}
