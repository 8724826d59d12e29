// Motions can be undone and chained, so being congruent is an equivalence.
part of motions

proof fn turns_differences(motion: Motion, a: Spot, b: Spot) {
  claim motion.apply(a).minus(motion.apply(b)) == a.minus(b).turned(motion.turn)
}

proof fn turns_sums(turn: Turn, a: Spot, b: Spot) {
  claim a.plus(b).turned(turn) == a.turned(turn).plus(b.turned(turn))
}

proof fn keeps_volume(turn: Turn, a: Spot, b: Spot, c: Spot) {
  claim volume(a.turned(turn), b.turned(turn), c.turned(turn)) == volume(a, b, c)

  cases turn.top, turn.spin
}

proof fn keeps_length(turn: Turn, a: Spot) {
  claim a.turned(turn).squared_length() == a.squared_length()

  cases turn.top, turn.spin
}

// The turn that takes the three axes to these spots, if there is one.
spec fn turn_for(x: Spot, y: Spot, z: Spot) -> Turn {
  top: grid.Direction = if z.z == 1 {
    :up
  } else if z.z == -1 {
    :down
  } else if y.z == 1 {
    :back
  } else if y.z == -1 {
    :front
  } else if x.z == 1 {
    :right
  } else {
    :left
  }

  // This is where the side that's on the right after the tip ends up.
  side = if top == :right { z.negated() } else if top == :left { z } else { x }
  spin: turns.Spin = if side.x == 1 {
    :zero
  } else if side.y == 1 {
    :quarter
  } else if side.x == -1 {
    :half
  } else {
    :three_quarters
  }

  Turn { top, spin }
}

spec fn chained(first: Turn, second: Turn) -> Turn {
  opaque
  turn_for(
    Spot { x: 1, y: 0, z: 0 }.turned(first).turned(second),
    Spot { x: 0, y: 1, z: 0 }.turned(first).turned(second),
    Spot { x: 0, y: 0, z: 1 }.turned(first).turned(second),
  )
}

// A rotation's inverse is its transpose.
spec fn undone(turn: Turn) -> Turn {
  opaque
  x = Spot { x: 1, y: 0, z: 0 }.turned(turn)
  y = Spot { x: 0, y: 1, z: 0 }.turned(turn)
  z = Spot { x: 0, y: 0, z: 1 }.turned(turn)
  turn_for(
    Spot { x: x.x, y: y.x, z: z.x },
    Spot { x: x.y, y: y.y, z: z.y },
    Spot { x: x.z, y: y.z, z: z.z },
  )
}

proof fn turns_chain(first: Turn, second: Turn, point: Spot) {
  claim point.turned(chained(first, second)) == point.turned(first).turned(second)

  cases first.top, first.spin, second.top, second.spin
}

proof fn turns_undo(turn: Turn, point: Spot) {
  claim point.turned(turn).turned(undone(turn)) == point

  cases turn.top, turn.spin
}

pub spec fn Motion.then(self, next: Motion) -> Motion {
  opaque
  Motion { turn: chained(@turn, next.turn), shift: next.apply(@shift) }
}

pub spec fn Motion.inverse(self) -> Motion {
  opaque
  Motion { turn: undone(@turn), shift: @shift.turned(undone(@turn)).negated() }
}

proof fn moves_chain(first: Motion, second: Motion, a: Cube, b: Cube, c: Cube) {
  require first.moves(a, b), second.moves(b, c)
  claim first.then(second).moves(a, c)

  unfold first.then(second)
  unfold first.moves(a, b)
  unfold second.moves(b, c)
  unfold first.then(second).moves(a, c)
  turns_chain(first.turn, second.turn, spot(a))
  turns_sums(second.turn, spot(a).turned(first.turn), first.shift)
}

proof fn moves_undo(motion: Motion, a: Cube, b: Cube) {
  require motion.moves(a, b)
  claim motion.inverse().moves(b, a)

  unfold motion.inverse()
  unfold motion.moves(a, b)
  unfold motion.inverse().moves(b, a)
  turns_undo(motion.turn, spot(a))
  turns_sums(undone(motion.turn), spot(a).turned(motion.turn), motion.shift)
}

pub proof fn moves_one_to_one(motion: Motion, a: Cube, b: Cube, c: Cube, d: Cube) {
  require motion.moves(a, b), motion.moves(c, d)

  about motion.moves(a, b), motion.moves(c, d)
  claim (a == c) == (b == d)
}

pub proof fn carries_chain(first: Motion, second: Motion, a: [Cube], b: [Cube], c: [Cube]) {
  require first.carries(a, b), second.carries(b, c)
  claim first.then(second).carries(a, c)

  unfold first.carries(a, b)
  unfold second.carries(b, c)
  unfold first.then(second).carries(a, c)
  prove every p in a {
    every q in b {
      every r in c {
        if first.moves(p, q) and second.moves(q, r) { first.then(second).moves(p, r) }
      }
    }
  } by {
    moves_chain(first, second, p, q, r)
  }
}

pub proof fn carries_undo(motion: Motion, a: [Cube], b: [Cube]) {
  require motion.carries(a, b)
  claim motion.inverse().carries(b, a)

  unfold motion.carries(a, b)
  unfold motion.inverse().carries(b, a)
  prove every p in a {
    every q in b {
      if motion.moves(p, q) { motion.inverse().moves(q, p) }
    }
  } by {
    moves_undo(motion, p, q)
  }
}

pub proof fn congruence_chains(a: [Cube], b: [Cube], c: [Cube]) {
  require are_congruent(a, b), are_congruent(b, c)
  claim are_congruent(a, c)

  prove every first: Motion {
    every second: Motion {
      if first.carries(a, b) and second.carries(b, c) { are_congruent(a, c) }
    }
  } by {
    carries_chain(first, second, a, b, c)
  }
}
