// Requests that exit with 2.
import server/scenarios { read_file, run_command, write_file }
import ./tool { failure, names_in, with_tool }

const shelf_plan = "#...\n#...\n\n####\n####\n\n####\n####\n"

test "a request that makes no sense exits with 2" with scenarios {
  with_tool(() => {
    expect run_command("6x6x6") == failure(2, "the solid has more than 125 cubes")
    expect run_command("2x2x2 -p 3")
      == failure(2, "3 pieces need at least 9 cubes, and the solid has 8")
    expect run_command(each("-p 1", "-p 13", "--seed x", "--max-cuts 0", "blob")).exit_code == 2
  })
}

test "a plan that's refused is left as it was" with scenarios {
  (name, plan, options, why) = each(
    ("cube.txt", "##\n##\n\n##\n##\n", "-o ./cube.txt", "--out would overwrite the plan"),
    ("uneven.txt", "##\n##\n\n##\n", "", "each layer of a plan needs the same number of rows"),
  )
  with_tool(() => {
    write_file(name, plan)
    expect run_command("--plan {name} -s 1 {options}") == failure(2, why)
    expect read_file(name) == plan
  })
}

test "a plan can have a million bytes, and no more" with scenarios {
  with_tool(() => {
    write_file("full", "##\n##\n\n##\n##".pad_end(1_000_000))
    write_file("over", "##\n##\n\n##\n##".pad_end(1_000_001))
    expect run_command("--plan full -s 1").exit_code == 0
    expect run_command("--plan over -s 1") == failure(2, "\"over\": it's too large")
  })
}

test "a bad use of the options for pages exits with 2, and names the option" with scenarios {
  (arguments, option) = each(
    ("--pages out -o puzzle.svg", "--pages"),
    ("--pages=", "--pages"),
    ("--pages old.svg", "--pages"),
    ("--pages out --paper a3", "--paper"),
    ("--paper a4", "--paper"),
    ("--pages out --cube 4in", "--cube"),
    ("--pages out --cube 20", "--cube"),
    ("--pages out --cube -20mm", "--cube"),
    ("--cube 20mm", "--cube"),
  )
  with_tool(() => {
    refused = run_command("-s 1 {arguments}")
    expect refused.exit_code == 2 and refused.stdout == "" and refused.stderr.contains(option)
    expect names_in("out") is none and read_file("old.svg") == "old"
  })
}

test "a bad --last exits with 2 before cutting, and is named" with scenarios {
  arguments = each(
    "2x2x2 --last 6",
    "2x2x2 -p 3 --last 3",
    "--last 16",
    "--last 9223372036854775807",
    "--last 9223372036854775808",
    "--last 2",
    "--last -4",
    "--last 4.5",
    "--last=",
    "--last",
  )
  with_tool(() => {
    refused = run_command("-s 1 {each("", "--time-limit 0s")} {arguments}")
    expect refused.exit_code == 2 and refused.stdout == "" and refused.stderr.contains("--last")
  })
}

test "a top-heavy solid is refused, after any other fault, unless tipping is allowed"
    with scenarios {
  with_tool(() => {
    write_file("shelf.txt", shelf_plan)
    why = "the solid is top-heavy, and would tip even if it were glued into one piece"
    expect run_command("--plan shelf.txt -s 1")
      == failure(2, "{why}. To cut it anyway, add --allow-tipping")
    expect run_command("--plan shelf.txt -p 7")
      == failure(2, "7 pieces need at least 21 cubes, and the solid has 18")
    expect run_command("--plan shelf.txt -o shelf.txt")
      == failure(2, "--out would overwrite the plan")

    allowed = run_command("--plan shelf.txt -s 1 --allow-tipping -o puzzle.svg")
    expect allowed.exit_code == 0 and allowed.stdout == ""
    expect allowed.stderr.contains(
      "--pieces 4 --seed 1 --allow-tipping: cut 10 fits in just one way"
    )
  })
}

test "a --last that's too large is refused ahead of a top-heavy solid" with scenarios {
  with_tool(() => {
    write_file("shelf.txt", shelf_plan)
    rule = "--last must leave at least 3 cubes for each other piece"
    expect run_command("--plan shelf.txt --last 10")
      == failure(2, "{rule}, and the solid has 18 for 4 pieces")
  })
}
