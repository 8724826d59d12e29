// Lemmas about chaining and undoing motions, and the shapes that they carry.
part of motions

proof fn turns_differences(motion: Motion, a: Spot, b: Spot) {
  claim motion.apply(a).minus(motion.apply(b)) == a.minus(b).turned(motion.turn)
}

proof fn turns_sums(turn: Turn, a: Spot, b: Spot) {
  claim a.plus(b).turned(turn) == a.turned(turn).plus(b.turned(turn))
}

proof fn keeps_volume(turn: Turn, a: Spot, b: Spot, c: Spot) {
  claim volume(a.turned(turn), b.turned(turn), c.turned(turn)) == volume(a, b, c)
}

proof fn keeps_length(turn: Turn, a: Spot) {
  claim a.turned(turn).squared_length() == a.squared_length()
}

// The turn that takes the three axes to these spots, if there is one.
spec fn turn_for(x: Spot, y: Spot, z: Spot) -> Turn {
  top: grid.Direction = if z.z == 1 {
    :up
  } else if z.z == -1 {
    :down
  } else if y.z == 1 {
    :back
  } else if y.z == -1 {
    :front
  } else if x.z == 1 {
    :right
  } else {
    :left
  }

  // This is where the side that's on the right after the tip ends up.
  side = if top == :right { z.negated() } else if top == :left { z } else { x }
  spin: turns.Spin = if side.x == 1 {
    :zero
  } else if side.y == 1 {
    :quarter
  } else if side.x == -1 {
    :half
  } else {
    :three_quarters
  }

  Turn { top, spin }
}

spec fn chained(first: Turn, second: Turn) -> Turn {
  opaque
  turn_for(
    Spot { x: 1, y: 0, z: 0 }.turned(first).turned(second),
    Spot { x: 0, y: 1, z: 0 }.turned(first).turned(second),
    Spot { x: 0, y: 0, z: 1 }.turned(first).turned(second),
  )
}

// A rotation's inverse is its transpose.
spec fn undone(turn: Turn) -> Turn {
  opaque
  x = Spot { x: 1, y: 0, z: 0 }.turned(turn)
  y = Spot { x: 0, y: 1, z: 0 }.turned(turn)
  z = Spot { x: 0, y: 0, z: 1 }.turned(turn)
  turn_for(
    Spot { x: x.x, y: y.x, z: z.x },
    Spot { x: x.y, y: y.y, z: z.y },
    Spot { x: x.z, y: y.z, z: z.z },
  )
}

proof fn turns_chain(first: Turn, second: Turn, point: Spot) {
  claim point.turned(chained(first, second)) == point.turned(first).turned(second)
}

proof fn turns_undo(turn: Turn, point: Spot) {
  claim point.turned(turn).turned(undone(turn)) == point
}

pub spec fn Motion.then(self, next: Motion) -> Motion {
  opaque
  Motion { turn: chained(@turn, next.turn), shift: next.apply(@shift) }
}

pub spec fn Motion.inverse(self) -> Motion {
  opaque
  Motion { turn: undone(@turn), shift: @shift.turned(undone(@turn)).negated() }
}

proof fn moves_chain(first: Motion, second: Motion, a: Cube, b: Cube, c: Cube) {
  require first.moves(a, b), second.moves(b, c)
  claim first.then(second).moves(a, c)

  turns_chain(first.turn, second.turn, spot(a))
  turns_sums(second.turn, spot(a).turned(first.turn), first.shift)
}

proof fn moves_undo(motion: Motion, a: Cube, b: Cube) {
  require motion.moves(a, b)
  claim motion.inverse().moves(b, a)

  turns_undo(motion.turn, spot(a))
}

pub proof fn moves_one_to_one(motion: Motion, a: Cube, b: Cube, c: Cube, d: Cube) {
  require motion.moves(a, b), motion.moves(c, d)

  about motion.moves(a, b), motion.moves(c, d)
  claim (a == c) == (b == d)
}

pub proof fn carries_chain(first: Motion, second: Motion, a: [Cube], b: [Cube], c: [Cube]) {
  require first.carries(a, b), second.carries(b, c)
  claim first.then(second).carries(a, c)

  prove every p in a {
    every q in b {
      every r in c {
        if first.moves(p, q) and second.moves(q, r) { first.then(second).moves(p, r) }
      }
    }
  } by {
    moves_chain(first, second, p, q, r)
  }
}

pub proof fn carries_undo(motion: Motion, a: [Cube], b: [Cube]) {
  require motion.carries(a, b)
  claim motion.inverse().carries(b, a)

  prove every p in a {
    every q in b {
      if motion.moves(p, q) { motion.inverse().moves(q, p) }
    }
  } by {
    moves_undo(motion, p, q)
  }
}

pub proof fn congruence_chains(a: [Cube], b: [Cube], c: [Cube]) {
  require are_congruent(a, b), are_congruent(b, c)
  claim are_congruent(a, c)

  prove every first: Motion {
    every second: Motion {
      if first.carries(a, b) and second.carries(b, c) { are_congruent(a, c) }
    }
  } by {
    carries_chain(first, second, a, b, c)
  }
}

pub proof fn carries_in_any_order(motion: Motion, from: [Cube], moved: [Cube], to: [Cube]) {
  require motion.moves_each(from, moved)
  require (every cube in moved { to.has(cube) }), every cube in to { moved.has(cube) }
  claim motion.carries(from, to)
}

pub proof fn turn_then_shift(from: [Cube], turn: Turn, turned: [Cube], to: [Cube]) {
  require turning(turn).moves_each(from, turned), is_turned_copy(turned, upright, to)
  claim is_turned_copy(from, turn, to)

  prove every shift: Motion {
    if shift.turn == upright and shift.carries(turned, to) { is_turned_copy(from, turn, to) }
  } by {
    carries_chain(turning(turn), shift, from, turned, to)
  }
}

// Two copies of a shape that have had the same turn differ only by a shift.
pub proof fn same_turn_leaves_a_shift(from: [Cube], turn: Turn, a: [Cube], b: [Cube]) {
  require is_turned_copy(from, turn, a), is_turned_copy(from, turn, b)
  claim is_turned_copy(a, upright, b)

  prove chained(undone(turn), turn) == upright
  prove every first: Motion {
    every second: Motion {
      if first.turn == turn
          and second.turn == turn
          and first.carries(from, a)
          and second.carries(from, b) {
        is_turned_copy(a, upright, b)
      }
    }
  } by {
    carries_undo(first, from, a)
    carries_chain(first.inverse(), second, a, from, b)
  }
}

proof fn carries_to_no_fewer(motion: Motion, a: [Cube], b: [Cube]) {
  require motion.carries(a, b), grid.has_no_repeats(a)
  claim a.size <= b.size

  pigeonhole_in_range(
    a,
    cube => b.find_where(other => motion.moves(cube, other)) else -1,
    0,
    b.size,
  )
}

pub proof fn congruent_shapes_have_one_size(a: [Cube], b: [Cube]) {
  require are_congruent(a, b), grid.has_no_repeats(a), grid.has_no_repeats(b)
  claim a.size == b.size

  prove every motion: Motion {
    if motion.carries(a, b) { a.size == b.size }
  } by {
    carries_undo(motion, a, b)
    carries_to_no_fewer(motion, a, b)
    carries_to_no_fewer(motion.inverse(), b, a)
  }
}

pub proof fn shifted_normal_shapes_are_equal(a: [Cube], b: [Cube]) {
  require is_turned_copy(a, upright, b), grid.is_normal(a), grid.is_normal(b)
  claim a == b

  prove every motion: Motion {
    if motion.turn == upright and motion.carries(a, b) { a == b }
  } by {
    shift_between_normal_shapes_is_none(motion, a, b)
  }
}

proof fn shift_between_normal_shapes_is_none(motion: Motion, a: [Cube], b: [Cube]) {
  require motion.turn == upright, motion.carries(a, b), grid.is_normal(a), grid.is_normal(b)
  claim a == b

  prove every p in a {
    every q in b {
      if motion.moves(p, q) { spot(p).plus(motion.shift) == spot(q) }
    }
  }

  prove motion.shift == Spot { x: 0, y: 0, z: 0 }

  same_members_sorted(a, b, (p, q) => p < q)
}

// Where one of the shape's cubes ends up.
pub spec fn Motion.image(self, from: [Cube], to: [Cube], cube: Cube) -> Cube {
  opaque

  require @carries(from, to), from.has(cube)
  claim to.has(result) and @moves(cube, result)

  to.first_where(other => @moves(cube, other)) else cube
}

// Which of the shape's cubes ends up here.
pub spec fn Motion.source(self, from: [Cube], to: [Cube], cube: Cube) -> Cube {
  opaque

  require @carries(from, to), to.has(cube)
  claim from.has(result) and @moves(result, cube)

  from.first_where(other => @moves(other, cube)) else cube
}

pub proof fn carries_to_one_place(motion: Motion, from: [Cube], a: [Cube], b: [Cube]) {
  require motion.carries(from, a), motion.carries(from, b)
  claim every cube in a { b.has(cube) }

  claim every cube in b { a.has(cube) }
}

pub proof fn stays_in_place(a: [Cube], b: [Cube]) {
  require (every cube in a { b.has(cube) }), every cube in b { a.has(cube) }
  claim staying().carries(a, b)
}

// The cubes of `whole` that the motion takes the part's to.
pub spec fn Motion.image_within(self, whole: [Cube], part: [Cube]) -> [Cube] {
  opaque

  claim every cube in result { whole.has(cube) }

  whole.filter(to => any from in part { @moves(from, to) })
}

pub proof fn carries_a_part(motion: Motion, whole: [Cube], part: [Cube]) {
  require motion.carries(whole, whole), every cube in part { whole.has(cube) }

  spec moved = motion.image_within(whole, part)
  claim motion.carries(part, moved)
}
