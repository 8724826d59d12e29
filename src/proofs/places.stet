part of places

spec fn shift_between(from: Cube, to: Cube) -> Motion {
  opaque
  shifting(spot(to).minus(spot(from)))
}

proof fn lands_on_one_mask(whole: [Cube], shape: [Cube], motion: Motion, a: Mask, b: Mask) {
  require grid.has_no_repeats(whole),
    lands_on(whole, shape, motion, a),
    lands_on(whole, shape, motion, b)
  claim a == b
}

// A shift that fits takes the shape's first cube to one of the solid's.
proof fn has_an_anchor(whole: [Cube], shape: [Cube], mask: Mask) {
  require shape.size > 0, is_shift_of(whole, shape, mask)

  spec is_anchored = any anchor in whole {
    lands_on(whole, shape, shift_between(shape[0], anchor), mask)
  }

  claim is_anchored

  prove every motion: Motion {
    if motion.turn == upright and motion.carries(shape, mask.cubes(whole)) { is_anchored }
  } by {
    anchor = motion.image(shape, mask.cubes(whole), shape[0])
    prove whole.has(anchor)
  }
}

proof fn places_are_shifted_orientations(
  whole: [Cube],
  piece: [Cube],
  shapes: [List<Cube>],
  mask: Mask,
) {
  require every shape in shapes { are_congruent(piece, shape) }
  require every turn: Turn {
    any shape in shapes { is_turned_copy(piece, turn, shape) }
  }

  spec is_found = any shape in shapes { is_shift_of(whole, shape, mask) }
  claim is_place(whole, piece, mask) == is_found

  prove every motion: Motion {
    if lands_on(whole, piece, motion, mask) { is_found }
  } by {
    if shapes.first_where(each => is_turned_copy(piece, motion.turn, each)) is some(shape) {
      motions.same_turn_leaves_a_shift(piece, motion.turn, shape, mask.cubes(whole))
    }
  }
}
