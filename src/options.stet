// What the command line can ask for. The comments on Options are the text of --help.
import cli
import ./booklet { Paper }
import ./cube_size { CubeSize }
import ./cutter
import ./designer { PieceCount }

pub type CutCount = Int where it >= 1

pub const usual_max_cuts = 20_000
pub const usual_time_limit = 1m

// Cuts a solid into a block puzzle with just one answer, and draws it as SVG.
pub data Options {
  solid: Text?,  // a size such as 3x3x3 (the default), or pyramid, stairs, chair, arch or well
  plan: cli.File?,  // read the solid from a file that draws its layers with # and .
  pieces: PieceCount?,  // how many pieces; by default, about the square root of the number of cubes
  last: cutter.PieceSize?,  // how many cubes are in the piece that goes in last
  seed: u64?,  // which puzzle to make; by default, a new one each time
  out: cli.File?,  // save the SVG here, instead of printing it
  pages: cli.File?,  // save pages to print in this new or empty folder, instead of one sheet
  paper: Paper?,  // the size of the pages, a4 by default
  // add full-size gluing templates for cubes of 5mm to 100mm, as in 20mm or 0.75in
  cube: CubeSize?,
  max_cuts: CutCount = usual_max_cuts,  // give up after this many cuts
  time_limit: Duration = usual_time_limit,  // give up after this long, even in the middle of a cut
  allow_tipping: Bool,  // accept a top-heavy solid, or a puzzle that may tip when it's finished
}
  where solid is none or plan is none, "give a SOLID or a --plan, but not both",
    pages is none or out is none, "give --pages or --out, but not both",
    paper is none or pages is not none, "--paper needs --pages",
    cube is none or pages is not none, "--cube needs --pages"

pub Options is cli.Cli {
  solid as "SOLID",
  pieces as "-p --pieces N",
  last as "--last N",
  seed as "-s --seed N",
  out as "-o --out FILE",
  pages as "--pages FOLDER",
  paper as "--paper",
  cube as "--cube SIZE"
}

// This applies only if there's no plan.
pub fn Options.solid_name(self) -> Str { @solid else "3x3x3" }
