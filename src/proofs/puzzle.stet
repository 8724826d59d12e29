part of puzzle

proof fn no_cube_is_placed_twice(steps: [Step]) {
  spec cubes = steps.flat_map(step => step.cubes)

  require every cube in cubes { cubes.count(other => other == cube) <= 1 }

  claim every step in steps { grid.has_no_repeats(step.cubes) }

  if steps.last() is some(last) {
    earlier = steps[..steps.size - 1]
    prove cubes == earlier.flat_map(step => step.cubes) + last.cubes
    no_cube_is_placed_twice(earlier)
    counted_once(last.cubes)
  }
}

proof fn counted_once(cubes: [Cube]) {
  require every cube in cubes { cubes.count(other => other == cube) <= 1 }
  claim grid.has_no_repeats(cubes)
}

proof fn no_two_steps_overlap(steps: [Step]) {
  spec cubes = steps.flat_map(step => step.cubes)

  require every cube in cubes { cubes.count(other => other == cube) <= 1 }

  claim every index, step in steps {
    every before in 0..index {
      every cube in step.cubes { not steps[before].cubes.has(cube) }
    }
  }

  if steps.last() is some(last) {
    earlier = steps[..steps.size - 1]
    placed = earlier.flat_map(step => step.cubes)
    prove cubes == placed + last.cubes
    no_two_steps_overlap(earlier)
    prove every cube in last.cubes { not placed.has(cube) }
    prove every step in earlier {
      every cube in step.cubes { placed.has(cube) }
    }
  }
}

proof fn the_steps_are_a_way(steps: [Step], whole: [Cube]) {
  spec cubes = steps.flat_map(step => step.cubes)
  spec answer = answer_of(steps)

  require every cube in whole { cubes.count(other => other == cube) == 1 }
  require every cube in cubes { whole.has(cube) }

  claim answer.solves(whole, answer.parts)

  prove every part in answer.parts { are_congruent(part, part) } by {
    motions.stays_in_place(part, part)
  }

  prove answer.is_made_of(answer.parts)
  prove answer.has_just(whole) by {
    prove every cube in whole { cubes.has(cube) }
  }

  prove answer.has_no_overlap() by { no_two_steps_overlap(steps) }
}
