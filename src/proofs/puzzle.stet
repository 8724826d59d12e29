part of puzzle

proof fn no_cube_is_placed_twice(steps: [Step]) {
  spec cubes = steps.flat_map(step => step.cubes)

  require every cube in cubes { cubes.count(other => other == cube) <= 1 }

  claim every step in steps { grid.has_no_repeats(step.cubes) }

  if steps.last() is some(last) {
    earlier = steps[..steps.size - 1]
    no_cube_is_placed_twice(earlier)
  }
}

proof fn no_two_steps_overlap(steps: [Step]) {
  spec cubes = steps.flat_map(step => step.cubes)

  require every cube in cubes { cubes.count(other => other == cube) <= 1 }

  claim every index, step in steps {
    every before in 0..index {
      every cube in step.cubes { not steps[before].cubes.has(cube) }
    }
  }

  if steps.last() is some(last) {
    earlier = steps[..steps.size - 1]
    no_two_steps_overlap(earlier)
  }
}

proof fn the_steps_are_a_way(steps: [Step], whole: [Cube]) {
  spec cubes = steps.flat_map(step => step.cubes)
  spec answer = answer_of(steps)

  require every cube in whole { cubes.count(other => other == cube) == 1 }
  require every cube in cubes { whole.has(cube) }

  claim answer.solves(whole, answer.parts)

  prove every part in answer.parts { are_congruent(part, part) } by {
    motions.stays_in_place(part, part)
  }

  prove answer.has_no_overlap() by { no_two_steps_overlap(steps) }
}
