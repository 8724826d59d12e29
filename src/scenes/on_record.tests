// Whole answers that are on record, byte for byte. A seed's drawings change only if the owner asks,
// and only then should a digest here.
import codec
import sha256 { sha256 }
import server/scenarios { CommandResult, read_file, run_command, write_file }
import ./tool { names_in, with_tool }

fn digest_of(path: Str) -> Text? { read_file(path).map(svg => codec.hex(sha256(svg))) }

test "the porch keeps its sheet" with scenarios {
  with_tool(() => {
    write_file("porch.txt", "####\n####\n####\n\n####\n####\n##..\n")
    expect run_command("--plan porch.txt -s 1 -o porch.svg") == CommandResult {
      stderr: "cubecut --plan porch.txt --pieces 4 --seed 1: cut 4 fits in just one way (before it, 1 couldn't be carved into different irregular pieces of about one size, 2 fit in several ways)\n",
    }

    expect digest_of("porch.svg")
      == "7e4f8a42bcacf374eb73c90cad7b6d3e956a50232ba4866e871175d342499535"
  })
}

test "a command with many options keeps their order, and its sheet" with scenarios {
  with_tool(() => {
    write_file("my plan.txt", "##\n##\n\n##\n##\n")
    options = "--time-limit 90s --allow-tipping --max-cuts 30000 -s 1 --plan 'my plan.txt'"
    expect run_command("{options} -o puzzle.svg") == CommandResult {
      stderr: "cubecut --plan 'my plan.txt' --pieces 2 --seed 1 --max-cuts 30000 --time-limit 90s --allow-tipping: cut 1 fits in just one way\n",
    }

    expect digest_of("puzzle.svg")
      == "dbb5d0721deb89d809c17495433bc0a5faf576ee94c9039b8813d76e6606d690"
  })
}

test "a small cube keeps its pages" with scenarios {
  with_tool(() => {
    out = "gifts/small/out"
    report = "cubecut 2x2x2 --pieces 2 --seed 1: cut 1 fits in just one way"
    expect run_command("2x2x2 -s 1 --pages {out} --cube .5in") == CommandResult {
      stderr: "{report}\n8 cubes of 0.5 in, 7 glue joints, finished 1 x 1 x 1 in\n",
    }

    expect names_in(out) == "answer-001.svg bench-001.svg puzzle-001.svg"
    expect digest_of("{out}/answer-001.svg")
      == "42391fb5dfbbe3e5fc77e9b84470c48db81d2ce7ffae51fbb765f79d08baeaed"
    expect digest_of("{out}/bench-001.svg")
      == "3eae02ad76a48da1d09dbea180e3d9de53dbdef6fe2f97d8380bcb674b437bf0"
    expect digest_of("{out}/puzzle-001.svg")
      == "aa0a38e5780d8f873cc1c57fd6bb2e106b36398a17e9de4976741242ef21b826"
  })
}
