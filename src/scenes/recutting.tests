// What a run says about the cuts that it threw away, and when it gives up.
import server/scenarios { CommandResult, read_file, run_command, write_file }
import ./tool { failure, with_tool }

test "it recuts a puzzle that would tip when finished, and keeps one that stands" with scenarios {
  with_tool(() => {
    expect run_command("chair -s 0 -o puzzle.svg") == CommandResult {
      stderr: "cubecut chair --pieces 5 --seed 0: cut 3 fits in just one way (before it, 1 fit in several ways, 1 would tip when finished)\n",
    }

    expect run_command("chair -s 2 -o puzzle.svg") == CommandResult {
      stderr: "cubecut chair --pieces 5 --seed 2: cut 3 fits in just one way (before it, 1 couldn't be carved into different irregular pieces of about one size, 1 couldn't be slid together)\n",
    }
  })
}

test "it gives up at either limit, and leaves the old file alone" with scenarios {
  with_tool(() => {
    why = "couldn't be carved into different irregular pieces of about one size"
    advice = "Try another number of pieces, or a higher"
    expect run_command("9x1x1 --max-cuts 3 -o old.svg")
      == failure(1, "found no puzzle in 3 cuts (3 {why}). {advice} --max-cuts")
    expect run_command("{each("9x1x1", "2x2x2 -s 1 --max-cuts 1")} --time-limit 0s -o old.svg")
      == failure(1, "ran out of time before the first cut was checked. {advice} --time-limit")
    expect read_file("old.svg") == "old"
  })
}

// A cross has no two joined pieces of about one size, plain or not.
test "it says why a solid couldn't be carved" with scenarios {
  with_tool(() => {
    arm = ".....#\n".repeat(5)
    write_file("cross", "{arm}###########\n{arm}")
    expect run_command("--plan cross -p 2 -s 1 --max-cuts 3").stderr
      .contains("(3 couldn't be carved into different irregular pieces of about one size)")
  })
}

test "a cut that tips counts toward --max-cuts, and giving up then suggests --allow-tipping"
    with scenarios {
  with_tool(() => {
    hint = "Try --allow-tipping, another number of pieces, or a higher --max-cuts"
    write_file("bench.txt", "....\n#..#\n\n####\n#.##\n")
    expect run_command("--plan bench.txt -s 1 --max-cuts 200")
      == failure(1, "found no puzzle in 200 cuts (200 would tip when finished). {hint}")

    reasons = "1 fit in several ways, 1 would tip when finished"
    expect run_command("chair -s 0 --max-cuts 2")
      == failure(1, "found no puzzle in 2 cuts ({reasons}). {hint}")
  })
}

test "giving up with --last suggests another" with scenarios {
  with_tool(() => {
    why = "couldn't be carved into different irregular pieces of about one size"
    advice = "Try another --last, another number of pieces, or a higher"
    expect run_command("-s 1 --last 15 --max-cuts 50")
      == failure(1, "found no puzzle in 50 cuts (50 {why}). {advice} --max-cuts")
    expect run_command("-s 1 --last 4 --time-limit 0s")
      == failure(1, "ran out of time before the first cut was checked. {advice} --time-limit")
  })
}
