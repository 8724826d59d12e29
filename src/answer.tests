import ./samples { shape }
import ./solid
import ./visibility { shows_in_pose }

fn two_drawn_steps() -> List<StepDrawing> {
  base = Step { cubes: shape("000 100 010 110 001"), from: :up }
  lid = Step { cubes: shape("101 011 111"), from: :right }
  design = Puzzle(solid.parse("2x2x2"), [base, lid])
  draw_steps(design, parts.of(design))
}

test "each step names its piece and its move, and fades the earlier pieces" {
  drawn = two_drawn_steps()
  expect drawn.map(step => "{step.label.letter}: {step.instruction}")
    == ["B: Set it on the table.", "A: Slide it in from the right."]
  svg = each(drawn[1].moving, drawn[1].seated).svg.text()
  expect (svg.count(Label.a.color), svg.count(Label.b.pale), svg.count(Label.b.color)) == (3, 5, 0)
}

expect instruction(Step { cubes: shape("001 101 201"), from: :up }, [
  Step { cubes: shape("000"), from: :up },
]) == "Lower it from above. Steady it: it may tip."

test "a step warns if its piece would tip the one below it" {
  post = Step { cubes: shape("000 001 101"), from: :up }
  load = Step { cubes: shape("102 103 104 204"), from: :up }
  design = Puzzle(solid.Solid(post.cubes + load.cubes), [post, load])
  expect draw_steps(design, parts.of(design)).map(step => step.instruction)
    == ["Set it on the table.", "Lower it from above. Steady it: it may tip."]
}

test "an arrow points the way that the piece moves" {
  (from, angle) = each(
    (Direction.up, "90.0"),
    (Direction.left, "17.1"),
    (Direction.right, "-162.9"),
    (Direction.front, "-40.9"),
    (Direction.back, "139.1"),
  )
  expect arrow(Step { cubes: shape("000"), from }, 4, []).svg.text().contains("rotate({angle})")
}

test "a piece on its way in is drawn clear of the others" (from: Direction) {
  step = Step { cubes: shape("111"), from }
  placed = grid.block(3, 3, 3).filter(cube => not sliding.is_in_way(step.cubes[0], from, cube))
  scene = placed + drawn_back(step, standoff(step, placed))
  for cube in scene {
    expect shows_in_pose(cube, scene) == shows_in_pose(cube, placed + [cube])
  }

  expect shows_in_pose(scene[scene.size - 1], scene)
}
