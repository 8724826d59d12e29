// Cuts and recuts a solid until the cut makes a puzzle.
import random
import ./balance
import ./cutter { PieceSize }
import ./order
import ./puzzle { Flaw, Puzzle }
import ./sliding { ends_with_size }
import ./solid { Solid }

pub type PieceCount = Int where 2 <= it <= 12

// Why the cuts so far were thrown away.
pub data Rejected {
  dead_ends: Int = 0,
  no_order: Int = 0,
  several_ways: Int = 0,
  would_tip: Int = 0,
}

pub fn Rejected.total(self) -> Int { @dead_ends + @no_order + @several_ways + @would_tip }

pub data Design { puzzle: Puzzle, rejected: Rejected }

pub type Failure = last_too_large | too_few_cubes | top_heavy | gave_up(Rejected)

// With about this many pieces, a cut with only one way is neither trivial nor rare.
pub fn usual_piece_count(target: Solid) -> PieceCount {
  // There's just one irregular shape of three cubes, so the pieces have to average at least four.
  min(target.cubes.size.isqrt(), target.cubes.size / 4).clamp(2, 12)
}

fn give_up_unless(may_go_on: fn(Rejected) -> Bool, rejected: Rejected) {
  if not may_go_on(rejected) { fail Failure.gave_up(rejected) }
}

// Asks `may_go_on` before each cut and all through its checks. When that says no, it gives up, and
// doesn't count the unfinished cut. It has no other effect, so a seed always leads to the same
// design. With a `last_size`, the final step puts in a piece of that many cubes.
pub fn design(
  target: Solid,
  piece_count: PieceCount,
  seed: u64,
  allow_tipping: Bool = false,
  last_size: PieceSize? = none,
  may_go_on: fn(Rejected) -> Bool,
) -> Design {
  claim if succeeds { result.puzzle.target == target }
  claim if succeeds { allow_tipping or result.puzzle.stands() }
  claim if succeeds and last_size is some(size) { ends_with_size(result.puzzle.steps, size) }

  if last_size is some(size) and size > cutter.max_piece_cubes(target, piece_count) {
    fail Failure.last_too_large
  }

  if piece_count * cutter.min_piece_cubes > target.cubes.size { fail Failure.too_few_cubes }
  if not allow_tipping and not balance.stands([target.cubes]) { fail Failure.top_heavy }

  var rng = random.new(seed), rejected = Rejected {}
  loop {
    give_up_unless(may_go_on, rejected)
    pieces = cutter.cut(target, piece_count, edit rng, last_size) else {
      rejected.dead_ends += 1
      continue
    }

    steps = order.find(pieces, last_size, () => give_up_unless(may_go_on, rejected)) else {
      rejected.no_order += 1
      continue
    }

    accepted = Puzzle(target, steps, () => give_up_unless(may_go_on, rejected)) catch Flaw(flaw) {
      if flaw != :several_ways { panic("the cut or its order is wrong: {flaw}") }
      rejected.several_ways += 1
      continue
    }

    // This comes last, so that it only counts the cuts that allowing tipping would let through.
    if not allow_tipping and not accepted.stands() {
      rejected.would_tip += 1
      continue
    }

    return Design { puzzle: accepted, rejected }
  }
}
