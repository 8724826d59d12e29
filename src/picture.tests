import ./samples { shape }

fn red(text: Str) -> Picture {
  cubes(painted(shape(text), Paint { fill: "red", edge: "black" }))
}

expect red("000").bounds == Bounds { left: 0, top: -39, right: 41, bottom: 8 }

test "the nearer cube is drawn last" {
  far = "<use href='#cube' x='0' y='0' fill='red' stroke='black'/>"
  near = "<use href='#cube' x='26' y='8' fill='red' stroke='black'/>"
  expect red(each("000 100", "100 000")).svg.text() == far + near
}

test "pictures shrink to fit, and never grow" {
  expect percent_to_fit([red("000")], 500, 500) == 100
  expect percent_to_fit([red("000"), red("000 001")], 500, 37) == 50
  expect percent_to_fit([red("000"), red("000 100")], 34, 500) == 50
}

expect red("000").centered(100, 200, 50).text().contains("translate(90 207) scale(0.50)")
