// Runs the real main on a simulated machine, to read a solid and save its sheet. The tests in
// scenes/ run it too, with a file for each other subject.
import server/scenarios { CommandResult, check_all_or_nothing, read_file, run_command, write_file }
import ./scenes/tool { failure, with_tool }

test "it cuts each named solid" with scenarios {
  with_tool(() => {
    expect run_command("{each("pyramid", "stairs", "chair", "arch", "well")} -s 1").exit_code == 0
  })
}

test "it reads a solid from a plan, and never overwrites the plan" with scenarios {
  with_tool(() => {
    write_file("a&b", "###\n###\n###\n\n###\n###\n...\n")
    made = run_command("--plan a&b -s 1")
    expect made.stdout.contains("Glue 15 cubes") and made.stdout.contains("a&amp;b")
    expect run_command("--plan a&b -o ./a&b") == failure(2, "--out would overwrite the plan")
    expect run_command("--plan x") == failure(2, "\"x\": no such file or folder")
    expect run_command(each("--plan old.svg", "3x3x3 --plan a&b")).exit_code == 2
  })
}

test "it prints a sheet, or saves the same one" with scenarios {
  with_tool(() => {
    printed = run_command("--seed 4")
    expect printed.exit_code == 0
    expect printed.stdout.starts_with("<svg ") and printed.stdout.ends_with("</svg>\n")
    expect printed.stdout.count("class='part'") == 5
    expect printed.stderr == "cubecut 3x3x3 --pieces 5 --seed 4: cut 1 fits in just one way\n"

    expect run_command("3x3x3 -p 5 -s 4 -o old.svg") == CommandResult { stderr: printed.stderr }
    expect read_file("old.svg") == printed.stdout
  })
}

test "a file that can't be saved exits with 3" with scenarios {
  with_tool(() => {
    expect run_command("{each("", "-s 1")} -o no/such.svg")
      == failure(3, "\"no/such.svg\": no such file or folder")
  })
}

test "a kill, a power loss or a failing disk leaves the old sheet or the whole new one"
    with scenarios {
  set_time_limit(120s)
  with_tool(() => check_all_or_nothing("2x2x2 -s 1 -o old.svg"))
}
