// The folder that --pages names.
import io
import server/scenarios {
  CommandResult, check_all_or_nothing, check_concurrent, main_host, read_file, run_command,
  set_disk_fault, write_file,
}
import ../sharing { club_group, sharing_of }
import ./tool { failure, names_in, with_tool }

const two_sets = "answer-001.svg puzzle-001.svg"

fn make_folder(name: Str) {
  main_host().edit_disk(disk => { disk.folders[name] = true })
}

fn on_host<R>(action: fn() -> R fails io.Error) -> R {
  main_host().run_function(() => action() catch e { panic("{e}") })
}

test "--pages fills a missing or empty folder, and reports the same command" with scenarios {
  name = each("out", "empty", "a/b/c")
  with_tool(() => {
    make_folder("empty")
    sheet = run_command("chair -s 2")
    expect sheet.stderr.starts_with("cubecut chair --pieces 5 --seed 2: cut 3 fits in just one way")
    expect run_command("chair -s 2 --pages {name} --paper a4")
      == CommandResult { stderr: sheet.stderr }
    expect names_in(name) == two_sets
  })
}

test "a folder that holds anything is refused before cutting" with scenarios {
  with_tool(() => {
    expect run_command("-s 1 --pages out").exit_code == 0
    first = read_file("out/puzzle-001.svg")
    write_file("hidden/.keep", "")
    make_folder("nested/empty")
    for name in ["out", "hidden", "nested"] {
      expect run_command("-s 2 --pages {name} {each("", "--time-limit 0s")}")
        == failure(2, "--pages: {name} isn't empty")
    }

    expect names_in("out") == two_sets and read_file("out/puzzle-001.svg") == first
  })
}

test "a file is refused, and left as it was" with scenarios {
  with_tool(() => {
    write_file("notes.txt", "keep me\n")
    expect run_command("-s 1 --pages notes.txt") == failure(2, "--pages: notes.txt isn't a folder")
    expect read_file("notes.txt") == "keep me\n"
  })
}

test "a run that finds no puzzle makes no folder" with scenarios {
  with_tool(() => {
    expect run_command("9x1x1 --max-cuts 3 --pages a/b").exit_code == 1
    expect names_in("a") is none
  })
}

test "a failure to write the pages exits with 3, and leaves the folder as it was" with scenarios {
  name = each("out", "empty")
  good_syncs = each(0..8)
  with_tool(() => {
    make_folder("empty")
    before = names_in(name)
    set_disk_fault(:error_after(good_syncs), optional: true)
    run = run_command("2x2x2 -s 1 --pages {name}")
    expect (run.exit_code == 3 and names_in(name) == before)
      or (run.exit_code == 0 and names_in(name) == two_sets and good_syncs >= 3)
  })
}

test "a kill, a power loss or a failing disk leaves all of the pages or none" with scenarios {
  set_time_limit(120s)
  with_tool(() => check_all_or_nothing("2x2x2 -s 1 --pages out"))
}

test "two runs at once never mix their pages" with scenarios {
  set_time_limit(120s)
  with_tool(() => check_concurrent("2x2x2 -s 1 --pages out", "2x2x2 -s 2 --pages out", busy: [
    "busy",
  ]))
}

test "a shared folder stays shared" with scenarios {
  with_tool(() => {
    on_host(() => sharing.make_folder("club", 0o2770, club_group))
    expect run_command("-s 1 --pages club").exit_code == 0
    expect on_host(() => sharing_of("club")) == (0o2770, club_group)
    expect on_host(() => sharing_of("club/puzzle-001.svg")) == (0o644, club_group)
  })
}

test "two runs at once never mix their pages in a shared folder" with scenarios {
  set_time_limit(120s)
  with_tool(() => {
    on_host(() => sharing.make_folder("club", 0o2770, club_group))
    check_concurrent("2x2x2 -s 1 --pages club", "2x2x2 -s 2 --pages club", busy: ["busy"])
  })
}
