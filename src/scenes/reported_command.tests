// The command that a run reports, which makes the same puzzle again.
import server/scenarios { CommandResult, read_file, run_command, write_file }
import ./tool { with_tool }

fn reported_arguments(run: CommandResult) -> Str { run.stderr.trim_prefix("cubecut ").cut(':').0 }

fn option_in(command: Str, name: Str) -> Str? {
  (_, rest) = command.cut_text(" {name} ")
  (try rest).words().first()
}

test "the command that it reports makes the same puzzle again" with scenarios {
  with_tool(() => {
    first = run_command("4x3x2")
    arguments = reported_arguments(first)
    expect first.stdout.contains(arguments)
    expect run_command(arguments) == first
  })
}

test "the command that it reports may search at least as long as the run that made it"
    with scenarios {
  cuts = each(1, 20_000, 20_001, Int.max_value())
  limit = each(1ms, 1m, 60.001s, 1000h)
  with_tool(() => {
    first = run_command("2x2x2 -s 1 --max-cuts {cuts} --time-limit {limit}")
    arguments = reported_arguments(first)
    expect (option_in(arguments, "--max-cuts") else "20000") == "{max(cuts, 20_000)}"
    expect (option_in(arguments, "--time-limit") else "60s") == "{max(limit, 1m)}"
    expect run_command(arguments) == first
  })
}

test "the command that it reports quotes a plan's name for the shell" with scenarios {
  with_tool(() => {
    write_file("my plan", "###\n###\n###\n\n###\n###\n...\n")
    arguments = "--plan 'my plan' --pieces 3 --seed 1"
    expect run_command(arguments).stderr == "cubecut {arguments}: cut 1 fits in just one way\n"
  })
}

test "--last follows the number of pieces in the reported command, which repeats" with scenarios {
  (given, arguments) = each(
    ("-s 1 --last 4", "3x3x3 --pieces 5 --last 4 --seed 1"),
    ("4x4x4 -s 1 --last 3", "4x4x4 --pieces 8 --last 3 --seed 1"),
    (
      "chair --allow-tipping --max-cuts 30000 -s 2 --last 6",
      "chair --pieces 5 --last 6 --seed 2 --max-cuts 30000 --allow-tipping",
    ),
    ("2x2x2 -s 1 --last 5", "2x2x2 --pieces 2 --last 5 --seed 1"),
  )
  with_tool(() => {
    made = run_command("{given} -o puzzle.svg")
    expect made.exit_code == 0 and made.stdout == ""
    expect made.stderr.starts_with("cubecut {arguments}: cut ")
    expect read_file("puzzle.svg") == run_command(arguments).stdout
  })
}

test "without --last, the reported command doesn't have it" with scenarios {
  with_tool(() => {
    expect run_command("-s 1 -o puzzle.svg") == CommandResult {
      stderr: "cubecut 3x3x3 --pieces 5 --seed 1: cut 2 fits in just one way (before it, 1 fit in several ways)\n",
    }
  })
}

test "--allow-tipping keeps a puzzle that tips, and ends the reported command" with scenarios {
  limits = each("", " --max-cuts 30000 --time-limit 90s")
  with_tool(() => {
    command = "cubecut chair --pieces 5 --seed 0{limits} --allow-tipping"
    expect run_command("chair --allow-tipping -s 0{limits} -o puzzle.svg") == CommandResult {
      stderr: "{command}: cut 2 fits in just one way (before it, 1 fit in several ways)\n",
    }

    expect read_file("puzzle.svg") is some(svg) and svg.contains(">{command}<")
  })
}
