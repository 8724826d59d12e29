// The target solid, which the pieces have to fill.
import ./grid { Cube }
import ./motions { Motion, spot }
import ./turns { Turn }

pub const max_cubes = 125

// The most sprawling solid needs under a tenth of this, with every gap drawn.
pub const max_plan_bytes = 1_000_000

pub type Solid { pub readonly cubes: List<Cube> }
  claim 1 <= @cubes.size <= max_cubes
  // No cube is listed twice, and the lowest stand on the table, which is at z = 0.
  claim grid.has_no_repeats(@cubes)
  claim grid.is_low_corner(Cube { x: 0, y: 0, z: 0 }, @cubes)

pub table Problem | message: LogLine {
  unknown         | "the solid has to be a size, such as 3x3x3, or one of pyramid, stairs, chair, arch and well"
  empty           | "the solid has no cubes"
  too_large       | "the solid has more than 125 cubes"
  not_joined      | "the solid's cubes aren't all joined face to face"
  bad_mark        | "a plan can only have # for a cube, . for a gap, and blank lines between layers"
  uneven_layers   | "each layer of a plan needs the same number of rows"
}

// Each plan has a space between its rows, and a bar between its layers.
table Named | plan: Str {
  pyramid   | "##### ##### ##### ##### #####|..... .###. .###. .###. .....|..... ..... ..#.. ..... ....."
  stairs    | "### ### ### ###|### ### ### ...|### ### ... ...|### ... ... ..."
  chair     | "#.# ... #.#|### ### ###|### ### ###|### ... ...|### ... ..."
  arch      | "##.## ##.##|##.## ##.##|##### #####|.###. .###."
  well      | "#### #..# #..# ####|#### #..# #..# ####|#### #..# #..# ####"
}

pub fn Solid.new(cubes: [Cube]) -> Solid {
  if cubes.is_empty() { fail Problem.empty }
  if cubes.size > max_cubes { fail Problem.too_large }
  if Set.of(cubes).size != cubes.size { panic("neither a size nor a plan gives a cube twice") }
  if not grid.is_joined(cubes) { fail Problem.not_joined }
  Solid { cubes: grid.normalized(cubes) }
}

// Reads a solid's name, or a block's width, depth and height, as in "4x3x2".
pub fn parse(text: Str) -> Solid {
  if Named.from_name(text) is some(named) {
    return parse_plan(named.plan.replace(" ", "\n").replace("|", "\n\n"))
  }

  sides = text.split('x').list()
  [width, depth, height] = sides else fail Problem.unknown
  Solid(grid.block(parse_side(width), parse_side(depth), parse_side(height)))
}

fn parse_side(text: Str) -> Int {
  if text.is_empty() or not text.bytes.all(byte => byte.is_digit()) { fail Problem.unknown }
  side = text.to_int() else fail Problem.too_large
  if side > max_cubes { fail Problem.too_large }
  side
}

// Reads layers from the bottom up. Each is drawn from above, so its last row is the front.
pub fn parse_plan(text: Str) -> Solid {
  lines = text.lines().map(line => line.trim_end())
  layers = lines.split_where(line => line.is_empty()).filter(rows => not rows.is_empty())
  var cubes = List<Cube>()
  for z, rows in layers {
    if rows.size != layers[0].size { fail Problem.uneven_layers }
    for row_index, row in rows {
      for x, mark in row.bytes {
        match mark {
          '#' => cubes.push(Cube { x, y: rows.size - 1 - row_index, z })
          '.' => {}
          else => fail Problem.bad_mark
        }
      }
    }
  }

  Solid(cubes)
}

// Whether the motion takes each cube i to where cube `symmetry[i]` is.
pub spec fn Solid.is_permuted_by(self, motion: Motion, symmetry: [Int]) -> Bool {
  opaque
  symmetry.size == @cubes.size and every from, to in symmetry {
    0 <= to < @cubes.size and motion.moves(@cubes[from], @cubes[to])
  }
}

pub spec fn Solid.has_symmetry(self, symmetry: [Int]) -> Bool {
  any motion: Motion { @is_permuted_by(motion, symmetry) }
}

// Returns each rotation that leaves the solid looking the same. Entry i of a rotation is the index
// in `cubes` at which cube i ends up.
pub fn Solid.symmetries(self) -> List<List<Int>> {
  claim every symmetry in result { @has_symmetry(symmetry) }

  var found = List<List<Int>>()
  for turn in turns.all {
    if turn.shape(@cubes) == @cubes { found.push(@symmetry_for(turn)) }
  }

  found
}

fn Solid.symmetry_for(self, turn: Turn) -> List<Int> {
  claim @has_symmetry(result)

  turned = turn.about_origin(@cubes)
  low = grid.low_corner(turned)
  spec motion = Motion { turn, shift: spot(low).negated() }
  moved = turned.map(cube => cube.minus(low))
  prove motion.moves_each(@cubes, moved)
  symmetry = moved.map(cube => @cubes.find(cube) else panic("the shapes are equal"))
  prove @is_permuted_by(motion, symmetry)
  symmetry
}

pub proof fn symmetry_carries_the_whole(target: Solid, motion: Motion, symmetry: [Int]) {
  require target.is_permuted_by(motion, symmetry)
  claim motion.carries(target.cubes, target.cubes)

  pigeonhole_in_range(symmetry, index => index, 0, target.cubes.size)
}
