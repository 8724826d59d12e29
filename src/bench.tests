import ./samples { screw }

fn screw_pages(size_text: Str) -> List<Page> {
  size = CubeSize.read(size_text) else panic("that's a size")
  job = Job { paper: :letter, command: "cubecut --seed 7", is_command_a_spoiler: false, seed: 7 }
  pages([Part { label: :a, pose: screw(), step: 0 }], size, "the totals", job)
}

test "a template has a full-size square for each cube, with the front row at the bottom" {
  [page] = screw_pages("0.75in") else panic("two small layers share a page")
  (base, some(upper)) = page.svg.cut_text(">Piece A, layer 2 (+1)<") else panic("it has two layers")
  filled = "width='19.05' height='19.05' fill='{parts.Label.a.pale}'"
  expect base.contains(">Piece A, layer 1 (base)<")
    and base.contains(">3 glue joints in this piece<")
  expect base.count(filled) == 3 and base.contains("x='0' y='19.05' {filled}")
  expect upper.count(filled) == 1 and upper.contains("x='19.05' y='0' {filled}")
  expect base.count("<circle") == 0 and upper.contains("<circle cx='28.575' cy='9.525'")
}

test "the largest cubes split a layer into parts, and every page has the ruler and the dots' meaning" {
  drawn = screw_pages("100mm")
  expect drawn.map(page => page.name).join(" ") == "bench-001.svg bench-002.svg bench-003.svg"
  expect drawn.map(page => page.svg.count("layer 1 (base)")) == [1, 1, 0]
  expect drawn.map(page => page.svg.count(">the totals<")) == [1, 0, 0]
  expect drawn[0].svg.contains(">part 1 of 2, 3 glue joints in this piece<")
  expect drawn[1].svg.contains(">part 2 of 2<")
  expect drawn.all(
    page => page.svg.contains("d='M0 14H100'") and page.svg.contains("Dots get glue")
  )
}
