// What the sheet and the pages show.
import server/scenarios { CommandResult, read_file, run_command, write_file }
import ./tool { names_in, with_tool }

const hollow_plan = "###\n###\n###\n\n###\n#.#\n###\n\n###\n###\n###\n"

fn layers_before_pieces(svg: Str) -> Int {
  (top, some(_)) = svg.cut_text(">The pieces<") else panic("a sheet has pieces")
  top.count("class='layer'")
}

test "the solid's layers come before the pieces, unless it's a plain block" with scenarios {
  with_tool(() => {
    write_file("hollow.txt", hollow_plan)
    made = run_command("--plan hollow.txt -s 1")
    expect made.exit_code == 0
    expect made.stderr.starts_with(
      "cubecut --plan hollow.txt --pieces 5 --seed 1: cut 2 fits in just one way"
    )
    expect layers_before_pieces(made.stdout) == 3

    write_file("block.txt", hollow_plan.replace(".", "#"))
    expect layers_before_pieces(run_command("{each("3x3x3", "--plan block.txt")} -s 1").stdout) == 0
  })
}

// Returns the scale of each piece's plan, which is the third picture on its card.
fn plan_scales(svg: Str) -> List<Text> {
  cards = svg.split_text("class='part'").list()
  cards[1..].map(card => Text(card.split_text("scale(").list()[3].cut(')').0))
}

test "a sprawling piece keeps its plan, and doesn't shrink a small piece's" with scenarios {
  set_time_limit(120s)
  with_tool(() => {
    base = "{"#\n".repeat(30)}#{".".repeat(60)}#\n{"#".repeat(62)}\n"
    write_file("tripod.txt", base + "\n{".\n".repeat(31)}#\n".repeat(31))
    made = run_command("--plan tripod.txt --pieces 2 --last 3 --seed 1")
    expect plan_scales(made.stdout) == ["1.00", "0.03"]
  })
}

// A square of 1.6 mm takes a scale of 0.55.
test "plans that would be too small in one row are printed in several" with scenarios {
  with_tool(() => {
    expect run_command("10x6x2 -p 2 -s 1 --pages out").exit_code == 0
    svg = read_file("out/puzzle-001.svg") else panic("there's a puzzle page")
    expect plan_scales(svg) == ["0.58", "0.58"]
  })
}

// Returns the labels on the steps' pictures, each after its step's number.
fn step_labels(svg: Str) -> List<Text> {
  (steps, _) = svg.cut_text("class='finished'")
  var found = List<Text>()
  for number, card in steps.split_text("class='step'").list() {
    for label in ["goes in out of sight", "from behind", "hidden inside"] {
      if number > 0 and card.contains(">{label}<") { found.push("{number} {label}") }
    }
  }

  found
}

test "a step whose piece ends up hidden says so, and shows it another way" with scenarios {
  (arguments, step, label) = each(
    ("--last 3 -s 102", 5, "from behind"),
    ("chair -s 61", 5, "from behind"),
    ("--plan cup.txt --last 3 -s 19", 7, "hidden inside"),
  )
  with_tool(() => {
    write_file("cup.txt", "####\n".repeat(4) + "\n####\n#..#\n#..#\n####\n".repeat(3))
    expect step_labels(run_command(arguments).stdout)
      == ["{step} goes in out of sight", "{step} {label}"]
  })
}

test "the paper is A4 unless it's letter" with scenarios {
  (option, width) = each(("", "210"), ("--paper a4", "210"), ("--paper letter", "215.9"))
  with_tool(() => {
    expect run_command("2x2x2 -s 1 --pages out {option}").exit_code == 0
    expect read_file("out/puzzle-001.svg") is some(svg) and svg.contains(" width='{width}mm'")
  })
}

test "--cube adds bench pages, and their summary is a second line" with scenarios {
  (puzzle, options, summary) = each(
    ("-s 1", "--cube 20mm", "27 cubes of 20 mm, 23 glue joints, finished 60 x 60 x 60 mm"),
    (
      "chair -s 0",
      "--cube 0.75in --paper letter",
      "28 cubes of 0.75 in, 25 glue joints, finished 2.25 x 2.25 x 3.75 in",
    ),
    (
      "4x3x2 -s 1",
      "--cube 100mm",
      "24 cubes of 100 mm, 24 glue joints, finished 400 x 300 x 200 mm",
    ),
    (
      "--plan hollow.txt -s 1",
      "--cube 19.050mm",
      "26 cubes of 19.05 mm, 22 glue joints, finished 57.15 x 57.15 x 57.15 mm",
    ),
  )
  with_tool(() => {
    write_file("hollow.txt", hollow_plan)
    expect run_command("{puzzle} --pages out {options}")
      == CommandResult { stderr: "{run_command(puzzle).stderr}{summary}\n" }
    expect read_file("out/bench-001.svg") is some(svg) and svg.contains(">{summary}<")
  })
}

test "only the template that has loose cubes says so" with scenarios {
  with_tool(() => {
    expect run_command("4x4x4 -p 4 -s 9 --pages out --cube 10mm").exit_code == 0
    names = names_in("out") else panic("the pages were saved")
    svg = names.words().map(name => read_file("out/{name}") else panic("it was listed")).join("")
    warned = svg.split_text("class='template'").filter(template => template.contains("loose"))
    expect warned.size == 1 and warned[0].contains(">Piece D, layer 2 (+1)<")
    expect warned[0].contains(">4 loose cubes: prop them up<")
  })
}

test "only the answer pages say how big the last piece is" with scenarios {
  with_tool(() => {
    expect run_command("-s 1 --last 4 --pages out --cube 5mm").exit_code == 0
    expect names_in("out") == "answer-001.svg bench-001.svg puzzle-001.svg"
    expect read_file("out/answer-001.svg") is some(answer)
      and answer.contains(">cubecut 3x3x3 --pieces 5 --last 4 --seed 1<")
    for set in ["puzzle", "bench"] {
      expect read_file("out/{set}-001.svg") is some(svg) and not svg.contains("last")
    }
  })
}
