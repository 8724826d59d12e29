// Finds an order in which pieces can be slid into place, one at a time.
import ./balance
import ./checkpoints
import ./grid { Cube, Direction }
import ./sliding { Step, ends_with_size }

// The drawings look from the front right, so a move from the left or the back is harder to read.
// A step after which something has to be held is worse than any number of those.
const left_or_back_effort = 1
const tipping_effort = 100

data Plan { steps: List<Step>, effort: Int }

// Returns the easiest order, or none if there's no order that hands can follow. Each piece is given
// in its final place. With a `last_size`, an order has to end with a piece of that many cubes.
pub fn find<E>(
  pieces: [List<Cube>],
  last_size: Int? = none,
  checkpoint: fn() fails E = checkpoints.never_stop,
) -> List<Step>? {
  claim if succeeds and result is some(steps) and last_size is some(size) {
    pieces.is_empty() or ends_with_size(steps, size)
  }

  // Whether a piece can go in depends on which others are there, and not on their order. So each
  // round keeps only the easiest plan for each set of pieces.
  var plans = Map<List<Bool>, Plan>()
  plans[List.filled(pieces.size, false)] = Plan { steps: [], effort: 0 }
  for round in 0..pieces.size {
    wanted_size = if round == pieces.size - 1 { last_size } else { none }
    plans = add_one_piece(pieces, wanted_size, plans, checkpoint)
  }

  complete = try plans.get(List.filled(pieces.size, true))
  complete.steps
}

fn add_one_piece<E>(
  pieces: [List<Cube>],
  wanted_size: Int?,
  plans: Map<List<Bool>, Plan>,
  checkpoint: fn() fails E,
) -> Map<List<Bool>, Plan> {
  claim if succeeds and wanted_size is some(size) {
    every _, plan in result { ends_with_size(plan.steps, size) }
  }

  var longer = Map<List<Bool>, Plan>()
  for is_placed, plan in plans {
    checkpoint()
    placed = sliding.placed_by(plan.steps)
    for index, piece in pieces {
      if is_placed[index] { continue }
      if wanted_size is some(size) and piece.size != size { continue }

      // The directions are listed from the easiest to the hardest.
      from = Direction.all.first_where(side => sliding.can_place(piece, side, placed)) else continue
      var effort = plan.effort
      if from is :left | :back { effort += left_or_back_effort }

      var now_placed = is_placed
      now_placed[index] = true
      if longer.get(now_placed) is some(rival) and rival.effort <= effort { continue }
      longer[now_placed] = Plan { steps: plan.steps + [Step { cubes: piece, from }], effort }
    }
  }

  // Whether the pieces stand doesn't depend on their order, so it's worked out once for each set.
  for _, edit plan in longer {
    checkpoint()
    if not balance.stands(sliding.pieces_of(plan.steps)) { plan.effort += tipping_effort }
  }

  longer
}
