// Reads the command line, designs a puzzle, and prints or saves its drawings.
import cli
import io
import system
import ./bench
import ./booklet { Job, Page }
import ./cutter
import ./designer { Design, PieceCount }
import ./folder
import ./options { Options }
import ./pages
import ./remake
import ./report
import ./sheet
import ./sliding { ends_with_size }
import ./solid { Solid }

type Failure = no_puzzle(Text) | bad_request(Text) | write_failed(Text)

fn folder_failure(name: cli.File, problem: folder.Problem) -> Failure {
  match problem {
    :not_empty => :bad_request("--pages: {name} isn't empty")
    :not_a_folder => :bad_request("--pages: {name} isn't a folder")
    :unwritable(why) => :write_failed(why)
  }
}

fn would_overwrite_plan(options: Options) -> Bool {
  options.plan is some(plan)
    and options.out is some(out)
    and io.is_same_file(plan.path(), out.path())
}

fn read_target(options: Options) -> Solid {
  plan = options.plan else return solid.parse(options.solid_name())
  solid.parse_plan(io.read_text(plan.path(), max_bytes: solid.max_plan_bytes))
}

// Refuses a bad plan or a bad place to save, before any time goes into a search. Returns the solid.
fn check_request(options: Options) -> Solid {
  is_unsafe = would_overwrite_plan(options) catch e { fail Failure.bad_request("{e}") }
  if is_unsafe { fail Failure.bad_request("--out would overwrite the plan") }

  target = read_target(options) catch e {
    fail Failure.bad_request(match e {
      solid.Problem(problem) => "{problem.message}"
      io.Error(reason) => "{reason}"
    })
  }

  if options.pages is some(name) {
    folder.check_is_free(name.path()) catch e { fail folder_failure(name, e) }
  }

  target
}

fn search(options: Options, target: Solid, piece_count: PieceCount, seed: u64) -> Design {
  started = Clock.monotonic()
  designer.design(target, piece_count, seed, options.allow_tipping, options.last, rejected => {
    rejected.total() < options.max_cuts and Clock.monotonic() - started < options.time_limit
  }) catch e {
    fail match e {
      :last_too_large => Failure.bad_request(
        "--last must leave at least {cutter.min_piece_cubes} cubes for each other piece, and the solid has {target.cubes.size} for {piece_count} pieces"
      )
      :too_few_cubes => Failure.bad_request(
        "{piece_count} pieces need at least {piece_count * cutter.min_piece_cubes} cubes, and the solid has {target.cubes.size}"
      )
      :top_heavy => Failure.bad_request(
        "the solid is top-heavy, and would tip even if it were glued into one piece. To cut it anyway, add --allow-tipping"
      )
      :gave_up(rejected) => Failure.no_puzzle(report.gave_up(options, rejected))
    }
  }
}

fn page_job(options: Options, command: Str, seed: u64) -> Job {
  // The last piece can often be told by its size.
  is_command_a_spoiler = options.last is not none
  Job { paper: options.paper else :a4, command, is_command_a_spoiler, seed }
}

fn save_pages(name: cli.File, drawn: [Page]) {
  folder.save(name, drawn) catch e { fail folder_failure(name, e) }
}

fn save_sheet(out: cli.File?, svg: Str) {
  io.save_or_print(out?.path(), add => add(svg)) catch e { fail Failure.write_failed("{e}") }
}

fn run(options: Options) {
  // Nobody gets the sheet or the pages for a puzzle that tips without asking for it.
  claim before sheet.draw(drawn, _) { options.allow_tipping or drawn.stands() }
  claim before pages.draw(drawn, _, _) { options.allow_tipping or drawn.stands() }

  // With --last, the final step of whatever is drawn puts in a piece of just that size.
  claim before sheet.draw(drawn, _) {
    if options.last is some(size) { ends_with_size(drawn.steps, size) }
  }

  claim before pages.draw(drawn, _, _) {
    if options.last is some(size) { ends_with_size(drawn.steps, size) }
  }

  target = check_request(options)
  piece_count = options.pieces else designer.usual_piece_count(target)
  seed = options.seed else u64(Random.below(1_000_000))
  Design { puzzle, rejected } = search(options, target, piece_count, seed)

  command = remake.command(options, piece_count, seed)
  if options.pages is some(name) {
    save_pages(name, pages.draw(puzzle, page_job(options, command, seed), options.cube))
  } else {
    save_sheet(options.out, sheet.draw(puzzle, command))
  }

  io.print_error(report.found(command, rejected))
  if options.cube is some(size) { io.print_error(bench.summary(puzzle, size)) }
}

fn report_error(exit_code: u8, message: Str) -> u8 {
  io.report(exit_code, "cubecut: {system.unquoted_line(message)}")
}

fn main() -> u8 {
  options = cli.read<Options>("cubecut") catch e { return cli.report(e) }
  run(options) catch failure {
    return match failure {
      :no_puzzle(message) => report_error(1, message)
      :bad_request(message) => report_error(2, message)
      :write_failed(message) => report_error(3, message)
    }
  }

  0
}
