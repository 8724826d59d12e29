import ./designer
import ./order
import ./sliding
import ./solid { Solid }

fn design_of(target: Solid, piece_count: designer.PieceCount, seed: u64) -> Puzzle {
  designer.design(target, piece_count, seed, _ => true).puzzle
}

fn usual_job() -> Job {
  Job { paper: :a4, command: "cubecut --seed 7", is_command_a_spoiler: false, seed: 7 }
}

fn counts(pages: [Page], text: Str) -> List<Int> { pages.map(page => page.svg.count(text)) }

test "the pieces and the answer are in separate sets, and their cards share pages" {
  pages = draw(design_of(solid.parse("4x4x3"), 7, 1), Job { ..usual_job(), paper: :letter })
  expect pages.map(page => page.name).join(" ") == "puzzle-001.svg answer-001.svg answer-002.svg"
  expect counts(pages, "class='part'") == [7, 0, 0]
  expect counts(pages, "class='step'") == [0, 6, 1]
  expect counts(pages, "class='finished'") == [0, 0, 1]
  expect counts(pages, ">cubecut --seed 7<") == [1, 1, 0]
  expect pages[0].svg.contains(">Puzzle, seed 7, page 1 of 1</text>")
  expect pages[2].svg.contains(">Answer, seed 7, page 2 of 2</text>")
}

test "a page declares its paper's real size" {
  (paper, size) = each(
    (booklet.Paper.a4, "width='210mm' height='297mm' viewBox='0 0 210 297'"),
    (booklet.Paper.letter, "width='215.9mm' height='279.4mm' viewBox='0 0 215.9 279.4'"),
  )
  pages = draw(design_of(solid.parse("2x2x2"), 2, 1), Job { ..usual_job(), paper })
  expect counts(pages, size) == [1, 1]
}

test "every page asks to be printed on its own paper, with no margins added" {
  (paper, size) = each((booklet.Paper.letter, "215.9mm 279.4mm"), (booklet.Paper.a4, "210mm 297mm"))
  design = design_of(solid.parse("2x2x2"), 2, 1)
  pages = draw(design, Job { ..usual_job(), paper }, CubeSize.read("20mm"))
  expect counts(pages, "@page \{ size: {size}; margin: 0 }") == [1, 1, 1]
}

test "the solid's layers run on to further pages" {
  // Each layer is 32 cubes wide and 20 deep, so a row has just one.
  ell = "{"#\n".repeat(19)}{"#".repeat(32)}\n"
  post = "\n{".\n".repeat(19)}#\n"
  pages = puzzle_pages(solid.parse_plan(ell + post.repeat(6)).cubes, [], usual_job())
  expect counts(pages, "class='layer'") == [3, 3, 1]
  expect counts(pages, "scale(1.00)") == [1, 1, 1]
}

test "a command that's too long for a page runs on to the next" {
  command = "§".repeat(10_000)
  pages = draw(design_of(solid.parse("2x2x2"), 2, 1), Job { ..usual_job(), command })
  expect pages.size == 4 and counts(pages, "§").sum() == 20_000
}

fn only(pages: [Page], is_answer: Bool) -> List<Page> {
  pages.filter(page => page.name.starts_with("answer") == is_answer)
}

test "only the answer pages change when the same pieces go in other places, in another order" {
  size = CubeSize.read("20mm")
  var reordered = 0
  for seed in 0..10 {
    design = design_of(solid.parse("3x3x3"), 5, u64(seed))
    upside_down = design.steps.map(step => {
      step.cubes.map(cube => Cube { x: 2 - cube.x, y: cube.y, z: 2 - cube.z })
    })

    // Some puzzles can't be built that way up.
    steps = order.find(upside_down) else continue
    if sliding.pieces_of(steps) != upside_down { reordered += 1 }
    first = draw(design, usual_job(), size)
    second = draw(Puzzle(design.target, steps), usual_job(), size)
    expect only(first, false) == only(second, false)
    expect only(first, true) != only(second, true)
  }

  expect reordered >= 5
}

test "a command that's a spoiler is only on the answer pages" {
  design = design_of(solid.parse("2x2x2"), 2, 1)
  job = Job { ..usual_job(), command: "cubecut --last 4", is_command_a_spoiler: true }
  pages = draw(design, job, CubeSize.read("20mm"))
  expect pages.map(page => page.name).join(" ") == "puzzle-001.svg bench-001.svg answer-001.svg"
  expect counts(pages, each("cubecut", "--last", ">cubecut --last 4<")) == [0, 0, 1]
}
