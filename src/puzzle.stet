// A finished design. The only way to get one is to pass every check.
import ./balance
import ./checkpoints
import ./grid { Cube }
import ./motions { are_congruent }
import ./sliding { Step, collides, meets, pieces_of, placed_by }
import ./solid { Solid }
import ./turns
import ./ways { Way }

part proofs/puzzle

pub type Puzzle { pub readonly target: Solid, pub readonly steps: List<Step> }
  // Each cube of the solid is in exactly one piece, and no piece sticks out.
  claim every cube in @target.cubes { placed_by(@steps).count(other => other == cube) == 1 }
  claim every cube in placed_by(@steps) { @target.cubes.has(cube) }
  // No piece passes through an earlier one at any point on its way in.
  claim every index, step in @steps { never_collides(step, placed_by(@steps[..index])) }
  // No piece comes up through the table, or is left in the air.
  claim every step in @steps { step.from != :down }
  claim every index, step in @steps { rests(step, placed_by(@steps[..index])) }
  // Each piece after the first has a face against an earlier one.
  claim every index, step in @steps { index == 0 or meets(step.cubes, placed_by(@steps[..index])) }
  // Each piece can be glued, none is a plain bar, slab or block, and no two are the same shape.
  claim every step in @steps { grid.holds_together(step.cubes) }
  claim every step in @steps { not grid.fills_a_box(step.cubes) }
  claim all_differ(@steps)
  // The answer is a way to fill the solid with its pieces, and every other is a rotation of it.
  claim is_the_only_way(answer_of(@steps), @target.cubes)

spec fn answer_of(steps: [Step]) -> Way { Way { parts: steps.map(step => step.cubes) } }

spec fn is_the_only_way(answer: Way, whole: [Cube]) -> Bool {
  answer.solves(whole, answer.parts) and every other: Way {
    if other.solves(whole, answer.parts) { other.is_rotation_of(answer) }
  }
}

spec fn never_collides(step: Step, placed: [Cube]) -> Bool {
  every cube in step.cubes {
    every other in placed {
      every distance: Size { not collides(cube, step.from, distance, other) }
    }
  }
}

spec fn rests(step: Step, placed: [Cube]) -> Bool {
  any cube in step.cubes {
    cube.z == 0 or any other in placed {
      other.x == cube.x and other.y == cube.y and other.z == cube.z - 1
    }
  }
}

spec fn all_differ(steps: [Step]) -> Bool {
  every index, step in steps {
    every earlier in 0..index { not are_congruent(step.cubes, steps[earlier].cubes) }
  }
}

fn has_twins(steps: [Step]) -> Bool {
  proved require every step in steps { grid.has_no_repeats(step.cubes) }
  claim result == not all_differ(steps)

  for index, step in steps {
    for earlier in 0..index {
      if turns.is_same_shape(step.cubes, steps[earlier].cubes) { return true }
    }
  }

  false
}

pub type Flaw = bad_fill | not_joined | plain_piece | twin_pieces | cannot_assemble | several_ways

// Accepts the steps as a puzzle, or fails with the first rule that they break.
pub fn Puzzle.new<E>(
  target: Solid,
  steps: [Step],
  checkpoint: fn() fails E = checkpoints.never_stop,
) -> Puzzle {
  claim if succeeds { result.target == target and result.steps == steps }

  cubes = placed_by(steps)
  if not target.cubes.all(cube => cubes.count(other => other == cube) == 1) { fail Flaw.bad_fill }
  if not cubes.all(cube => target.cubes.has(cube)) { fail Flaw.bad_fill }
  if not steps.all(step => grid.is_joined(step.cubes)) { fail Flaw.not_joined }
  if steps.any(step => grid.is_block(step.cubes)) { fail Flaw.plain_piece }
  for index, step in steps {
    if not sliding.can_place(step.cubes, step.from, placed_by(steps[..index])) {
      fail Flaw.cannot_assemble
    }
  }

  // This is by far the slowest check. The steps themselves are one way.
  proof the_steps_are_a_way(steps, target.cubes)
  pieces = pieces_of(steps)
  prove pieces == answer_of(steps).parts
  match ways.count(target, pieces, 2, checkpoint) {
    0 => panic("the count missed the way that the pieces were cut")
    1 => {}
    else => fail Flaw.several_ways
  }

  // The cutter already avoids twins, so looking for them any sooner would only slow down recutting.
  proof no_cube_is_placed_twice(steps)
  if has_twins(steps) { fail Flaw.twin_pieces }
  Puzzle { target, steps }
}

// Returns whether the finished puzzle stays up when the hands let go.
pub fn Puzzle.stands(self) -> Bool { balance.stands(pieces_of(@steps)) }
