// These tests run the real main on a simulated machine, as do those in scenes/.
import server/scenarios { CommandResult, check_all_or_nothing, read_file, run_command, write_file }
import ./scenes/tool { failure, names_in, with_tool }

test "it prints a sheet, or saves the same one" with scenarios {
  with_tool(() => {
    printed = run_command("--seed 4")
    expect printed.exit_code == 0
    expect printed.stdout.starts_with("<svg ") and printed.stdout.ends_with("</svg>\n")
    expect printed.stdout.count("class='part'") == 5
    expect printed.stderr == "cubecut 3x3x3 --pieces 5 --seed 4: cut 1 fits in just one way\n"

    expect run_command("3x3x3 -p 5 -s 4 -o old.svg") == CommandResult { stderr: printed.stderr }
    expect read_file("old.svg") == printed.stdout
  })
}

test "the command that it reports makes the same puzzle again" with scenarios {
  with_tool(() => {
    first = run_command("4x3x2")
    (recipe, _) = first.stderr.trim_prefix("cubecut ").cut(':')
    expect first.stdout.contains(recipe)
    expect run_command(recipe) == first
  })
}

fn option_in(command: Str, name: Str) -> Str? {
  (_, rest) = command.cut_text(" {name} ")
  (try rest).words().first()
}

test "the command that it reports may search at least as long as the run that made it"
    with scenarios {
  cuts = each(1, 20_000, 20_001, Int.max_value())
  limit = each(1ms, 1m, 60.001s, 1000h)
  with_tool(() => {
    first = run_command("2x2x2 -s 1 --max-cuts {cuts} --time-limit {limit}")
    (recipe, _) = first.stderr.trim_prefix("cubecut ").cut(':')
    expect (option_in(recipe, "--max-cuts") else "20000") == "{max(cuts, 20_000)}"
    expect (option_in(recipe, "--time-limit") else "60s") == "{max(limit, 1m)}"
    expect run_command(recipe) == first
  })
}

test "the command that it reports quotes a plan's name for the shell" with scenarios {
  with_tool(() => {
    write_file("my plan", "###\n###\n###\n\n###\n###\n...\n")
    recipe = "--plan 'my plan' --pieces 3 --seed 1"
    expect run_command(recipe).stderr == "cubecut {recipe}: cut 1 fits in just one way\n"
  })
}

test "a request that makes no sense exits with 2" with scenarios {
  with_tool(() => {
    expect run_command("6x6x6") == failure(2, "the solid has more than 125 cubes")
    expect run_command("2x2x2 -p 3")
      == failure(2, "3 pieces need at least 9 cubes, and the solid has 8")
    expect run_command(each("-p 1", "-p 13", "--seed x", "--max-cuts 0", "blob")).exit_code == 2
  })
}

test "it gives up at either limit, and leaves the old file alone" with scenarios {
  with_tool(() => {
    why = "couldn't be carved into different irregular pieces of about one size"
    advice = "Try another number of pieces, or a higher"
    expect run_command("9x1x1 --max-cuts 3 -o old.svg")
      == failure(1, "found no puzzle in 3 cuts (3 {why}). {advice} --max-cuts")
    expect run_command("{each("9x1x1", "2x2x2 -s 1 --max-cuts 1")} --time-limit 0s -o old.svg")
      == failure(1, "ran out of time before the first cut was checked. {advice} --time-limit")
    expect read_file("old.svg") == "old"
  })
}

// A cross has no two joined pieces of about one size, plain or not.
test "it says why a solid couldn't be carved" with scenarios {
  with_tool(() => {
    arm = ".....#\n".repeat(5)
    write_file("cross", "{arm}###########\n{arm}")
    expect run_command("--plan cross -p 2 -s 1 --max-cuts 3").stderr
      .contains("(3 couldn't be carved into different irregular pieces of about one size)")
  })
}

test "a file that can't be saved exits with 3" with scenarios {
  with_tool(() => {
    expect run_command("-o no/such.svg") == failure(3, "\"no/such.svg\": no such file or folder")
  })
}

test "a kill, a power loss or a failing disk leaves the old sheet or the whole new one"
    with scenarios {
  set_time_limit(120s)
  with_tool(() => check_all_or_nothing("2x2x2 -s 1 -o old.svg"))
}

test "it cuts each named solid" with scenarios {
  with_tool(() => {
    expect run_command("{each("pyramid", "stairs", "chair", "arch", "well")} -s 1").exit_code == 0
  })
}

test "it reads a solid from a plan, and never overwrites the plan" with scenarios {
  with_tool(() => {
    write_file("a&b", "###\n###\n###\n\n###\n###\n...\n")
    made = run_command("--plan a&b -s 1")
    expect made.stdout.contains("Glue 15 cubes") and made.stdout.contains("a&amp;b")
    expect run_command("--plan a&b -o ./a&b") == failure(2, "--out would overwrite the plan")
    expect run_command("--plan x") == failure(2, "\"x\": no such file or folder")
    expect run_command(each("--plan old.svg", "3x3x3 --plan a&b")).exit_code == 2
  })
}

test "the solid's layers come before the pieces, unless it's a plain block" with scenarios {
  with_tool(() => {
    full = "###\n###\n###\n"
    write_file("hollow.txt", "{full}\n###\n#.#\n###\n\n{full}")
    made = run_command("--plan hollow.txt -s 1")
    expect made.exit_code == 0
    expect made.stderr.starts_with(
      "cubecut --plan hollow.txt --pieces 5 --seed 1: cut 2 fits in just one way"
    )
    expect layers_before_pieces(made.stdout) == 3

    write_file("block.txt", "{full}\n{full}\n{full}")
    expect layers_before_pieces(run_command("{each("3x3x3", "--plan block.txt")} -s 1").stdout) == 0
  })
}

fn layers_before_pieces(svg: Str) -> Int {
  (top, some(_)) = svg.cut_text(">The pieces<") else panic("a sheet has pieces")
  top.count("class='layer'")
}

test "a plan can have a million bytes, and no more" with scenarios {
  with_tool(() => {
    write_file("full", "##\n##\n\n##\n##".pad_end(1_000_000))
    write_file("over", "##\n##\n\n##\n##".pad_end(1_000_001))
    expect run_command("--plan full -s 1").exit_code == 0
    expect run_command("--plan over -s 1") == failure(2, "\"over\": it's too large")
  })
}

test "it recuts a puzzle that would tip when finished, and keeps one that stands" with scenarios {
  with_tool(() => {
    expect run_command("chair -s 0 -o puzzle.svg") == CommandResult {
      stderr: "cubecut chair --pieces 5 --seed 0: cut 3 fits in just one way (before it, 1 fit in several ways, 1 would tip when finished)\n",
    }

    expect run_command("chair -s 2 -o puzzle.svg") == CommandResult {
      stderr: "cubecut chair --pieces 5 --seed 2: cut 3 fits in just one way (before it, 1 couldn't be carved into different irregular pieces of about one size, 1 couldn't be slid together)\n",
    }
  })
}

test "--allow-tipping keeps a puzzle that tips, and ends the reported command" with scenarios {
  limits = each("", " --max-cuts 30000 --time-limit 90s")
  with_tool(() => {
    recipe = "cubecut chair --pieces 5 --seed 0{limits} --allow-tipping"
    expect run_command("chair --allow-tipping -s 0{limits} -o puzzle.svg") == CommandResult {
      stderr: "{recipe}: cut 2 fits in just one way (before it, 1 fit in several ways)\n",
    }

    expect read_file("puzzle.svg") is some(svg) and svg.contains(">{recipe}<")
  })
}

test "a cut that tips counts toward --max-cuts, and giving up then suggests --allow-tipping"
    with scenarios {
  with_tool(() => {
    hint = "Try --allow-tipping, another number of pieces, or a higher --max-cuts"
    write_file("bench.txt", "....\n#..#\n\n####\n#.##\n")
    expect run_command("--plan bench.txt -s 1 --max-cuts 200")
      == failure(1, "found no puzzle in 200 cuts (200 would tip when finished). {hint}")

    reasons = "1 fit in several ways, 1 would tip when finished"
    expect run_command("chair -s 0 --max-cuts 2")
      == failure(1, "found no puzzle in 2 cuts ({reasons}). {hint}")
  })
}

test "a top-heavy solid is refused, after any other fault, unless tipping is allowed"
    with scenarios {
  with_tool(() => {
    write_file("shelf.txt", "#...\n#...\n\n####\n####\n\n####\n####\n")
    why = "the solid is top-heavy, and would tip even if it were glued into one piece"
    expect run_command("--plan shelf.txt -s 1")
      == failure(2, "{why}. To cut it anyway, add --allow-tipping")
    expect run_command("--plan shelf.txt -p 7")
      == failure(2, "7 pieces need at least 21 cubes, and the solid has 18")
    expect run_command("--plan shelf.txt -o shelf.txt")
      == failure(2, "--out would overwrite the plan")

    allowed = run_command("--plan shelf.txt -s 1 --allow-tipping -o puzzle.svg")
    expect allowed.exit_code == 0 and allowed.stdout == ""
    expect allowed.stderr.contains(
      "--pieces 4 --seed 1 --allow-tipping: cut 10 fits in just one way"
    )
  })
}

test "--last follows the number of pieces in the reported command, which repeats" with scenarios {
  (arguments, recipe) = each(
    ("-s 1 --last 4", "3x3x3 --pieces 5 --last 4 --seed 1"),
    ("4x4x4 -s 1 --last 3", "4x4x4 --pieces 8 --last 3 --seed 1"),
    (
      "chair --allow-tipping --max-cuts 30000 -s 2 --last 6",
      "chair --pieces 5 --last 6 --seed 2 --max-cuts 30000 --allow-tipping",
    ),
    ("2x2x2 -s 1 --last 5", "2x2x2 --pieces 2 --last 5 --seed 1"),
  )
  with_tool(() => {
    made = run_command("{arguments} -o puzzle.svg")
    expect made.exit_code == 0 and made.stdout == ""
    expect made.stderr.starts_with("cubecut {recipe}: cut ")
    expect read_file("puzzle.svg") == run_command(recipe).stdout
  })
}

test "without --last, the reported command doesn't have it" with scenarios {
  with_tool(() => {
    expect run_command("-s 1 -o puzzle.svg") == CommandResult {
      stderr: "cubecut 3x3x3 --pieces 5 --seed 1: cut 2 fits in just one way (before it, 1 fit in several ways)\n",
    }
  })
}

test "a bad --last exits with 2 before cutting, and is named" with scenarios {
  arguments = each(
    "2x2x2 --last 6",
    "2x2x2 -p 3 --last 3",
    "--last 16",
    "--last 9223372036854775807",
    "--last 9223372036854775808",
    "--last 2",
    "--last -4",
    "--last 4.5",
    "--last=",
    "--last",
  )
  with_tool(() => {
    refused = run_command("-s 1 {each("", "--time-limit 0s")} {arguments}")
    expect refused.exit_code == 2 and refused.stdout == "" and refused.stderr.contains("--last")
  })
}

test "a --last that's too large is refused ahead of a top-heavy solid" with scenarios {
  with_tool(() => {
    write_file("shelf.txt", "#...\n#...\n\n####\n####\n\n####\n####\n")
    rule = "--last must leave at least 3 cubes for each other piece"
    expect run_command("--plan shelf.txt --last 10")
      == failure(2, "{rule}, and the solid has 18 for 4 pieces")
  })
}

test "giving up with --last suggests another" with scenarios {
  with_tool(() => {
    why = "couldn't be carved into different irregular pieces of about one size"
    advice = "Try another --last, another number of pieces, or a higher"
    expect run_command("-s 1 --last 15 --max-cuts 50")
      == failure(1, "found no puzzle in 50 cuts (50 {why}). {advice} --max-cuts")
    expect run_command("-s 1 --last 4 --time-limit 0s")
      == failure(1, "ran out of time before the first cut was checked. {advice} --time-limit")
  })
}

// Returns the labels on the steps' pictures, each after its step's number.
fn step_labels(svg: Str) -> List<Text> {
  (steps, _) = svg.cut_text("class='finished'")
  var found = List<Text>()
  for number, card in steps.split_text("class='step'").list() {
    for label in ["goes in out of sight", "from behind", "hidden inside"] {
      if number > 0 and card.contains(">{label}<") { found.push("{number} {label}") }
    }
  }

  found
}

test "a step whose piece ends up hidden says so, and shows it another way" with scenarios {
  (arguments, step, label) = each(
    ("--last 3 -s 102", 5, "from behind"),
    ("chair -s 61", 5, "from behind"),
    ("--plan cup.txt --last 3 -s 19", 7, "hidden inside"),
  )
  with_tool(() => {
    write_file("cup.txt", "####\n".repeat(4) + "\n####\n#..#\n#..#\n####\n".repeat(3))
    expect step_labels(run_command(arguments).stdout)
      == ["{step} goes in out of sight", "{step} {label}"]
  })
}

// Returns the scale of each piece's plan, which is the third picture on its card.
fn plan_scales(svg: Str) -> List<Text> {
  cards = svg.split_text("class='part'").list()
  cards[1..].map(card => Text(card.split_text("scale(").list()[3].cut(')').0))
}

test "a sprawling piece keeps its plan, and doesn't shrink a small piece's" with scenarios {
  set_time_limit(120s)
  with_tool(() => {
    base = "{"#\n".repeat(30)}#{".".repeat(60)}#\n{"#".repeat(62)}\n"
    write_file("tripod.txt", base + "\n{".\n".repeat(31)}#\n".repeat(31))
    made = run_command("--plan tripod.txt --pieces 2 --last 3 --seed 1")
    expect plan_scales(made.stdout) == ["1.00", "0.03"]
  })
}

// A square of 1.6 mm takes a scale of 0.55.
test "plans that would be too small in one row are printed in several" with scenarios {
  with_tool(() => {
    expect run_command("10x6x2 -p 2 -s 1 --pages out").exit_code == 0
    svg = read_file("out/puzzle-001.svg") else panic("there's a puzzle page")
    expect plan_scales(svg) == ["0.58", "0.58"]
  })
}

test "--cube adds bench pages, and their summary is a second line" with scenarios {
  (puzzle, options, summary) = each(
    ("-s 1", "--cube 20mm", "27 cubes of 20 mm, 23 glue joints, finished 60 x 60 x 60 mm"),
    (
      "chair -s 0",
      "--cube 0.75in --paper letter",
      "28 cubes of 0.75 in, 25 glue joints, finished 2.25 x 2.25 x 3.75 in",
    ),
    (
      "4x3x2 -s 1",
      "--cube 100mm",
      "24 cubes of 100 mm, 24 glue joints, finished 400 x 300 x 200 mm",
    ),
    (
      "--plan hollow.txt -s 1",
      "--cube 19.050mm",
      "26 cubes of 19.05 mm, 22 glue joints, finished 57.15 x 57.15 x 57.15 mm",
    ),
  )
  with_tool(() => {
    write_file("hollow.txt", "###\n###\n###\n\n###\n#.#\n###\n\n###\n###\n###\n")
    expect run_command("{puzzle} --pages out {options}")
      == CommandResult { stderr: "{run_command(puzzle).stderr}{summary}\n" }
    expect read_file("out/bench-001.svg") is some(svg) and svg.contains(">{summary}<")
  })
}

test "the paper is A4 unless it's letter" with scenarios {
  (option, width) = each(("", "210"), ("--paper a4", "210"), ("--paper letter", "215.9"))
  with_tool(() => {
    expect run_command("2x2x2 -s 1 --pages out {option}").exit_code == 0
    expect read_file("out/puzzle-001.svg") is some(svg) and svg.contains(" width='{width}mm'")
  })
}

test "a bad use of the options for pages exits with 2, and names the option" with scenarios {
  (arguments, option) = each(
    ("--pages out -o puzzle.svg", "--pages"),
    ("--pages=", "--pages"),
    ("--pages old.svg", "--pages"),
    ("--pages out --paper a3", "--paper"),
    ("--paper a4", "--paper"),
    ("--pages out --cube 4in", "--cube"),
    ("--pages out --cube 20", "--cube"),
    ("--pages out --cube -20mm", "--cube"),
    ("--cube 20mm", "--cube"),
  )
  with_tool(() => {
    refused = run_command("-s 1 {arguments}")
    expect refused.exit_code == 2 and refused.stdout == "" and refused.stderr.contains(option)
    expect names_in("out") is none and read_file("old.svg") == "old"
  })
}

test "only the answer pages say how big the last piece is" with scenarios {
  with_tool(() => {
    expect run_command("-s 1 --last 4 --pages out --cube 5mm").exit_code == 0
    expect names_in("out") == "answer-001.svg bench-001.svg puzzle-001.svg"
    expect read_file("out/answer-001.svg") is some(answer)
      and answer.contains(">cubecut 3x3x3 --pieces 5 --last 4 --seed 1<")
    for set in ["puzzle", "bench"] {
      expect read_file("out/{set}-001.svg") is some(svg) and not svg.contains("last")
    }
  })
}

test "only the template that has loose cubes says so" with scenarios {
  with_tool(() => {
    expect run_command("4x4x4 -p 4 -s 9 --pages out --cube 10mm").exit_code == 0
    names = names_in("out") else panic("the pages were saved")
    svg = names.words().map(name => read_file("out/{name}") else panic("it was listed")).join("")
    warned = svg.split_text("class='template'").filter(template => template.contains("loose"))
    expect warned.size == 1 and warned[0].contains(">Piece D, layer 2 (+1)<")
    expect warned[0].contains(">4 loose cubes: prop them up<")
  })
}
