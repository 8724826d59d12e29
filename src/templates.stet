// Divides a piece into the templates that it's glued on.
import ./grid { Cube }

// Some columns and rows of one layer, starting from the front left.
pub data Frame { corner: Cube, columns: Int, rows: Int }

pub fn Frame.has(self, cube: Cube) -> Bool {
  cube.z == @corner.z
    and @corner.x <= cube.x < @corner.x + @columns
    and @corner.y <= cube.y < @corner.y + @rows
}

// The cubes keep their places in the piece, so that its layers and their parts line up.
pub data Template { frame: Frame, cubes: List<Cube> }

spec fn times_in(cubes: [Cube], cube: Cube) -> Int { cubes.count(other => other == cube) }

spec fn is_drawable(template: Template, columns: Int, rows: Int) -> Bool {
  template.cubes.size > 0
    and template.frame.columns <= columns
    and template.frame.rows <= rows
    and every cube in template.cubes { template.frame.has(cube) }
}

// A page has room for `columns` by `rows` cubes. Returns the layers from the base up, each in as
// many parts as that takes.
pub fn of(pose: [Cube], columns: Int, rows: Int) -> List<Template> {
  require columns >= 1 and rows >= 1

  // No cube is missing, doubled or moved.
  claim every cube: Cube {
    result.sum(template => times_in(template.cubes, cube)) == times_in(pose, cube)
  }

  // Each template has a cube, shows just one layer, and fits on a page.
  claim every template in result { is_drawable(template, columns, rows) }

  var found = List<Template>(), left = copy pose
  while not left.is_empty() {
    invariant every cube: Cube {
      found.sum(template => times_in(template.cubes, cube)) + times_in(left, cube)
        == times_in(pose, cube)
    }

    invariant every cube in left { pose.has(cube) }
    invariant every template in found { is_drawable(template, columns, rows) }

    page = next_page(pose, left, columns, rows)
    cubes = left.filter(cube => page.has(cube))
    left = left.filter(cube => not page.has(cube))
    found.push(Template { frame: frame_for(pose, cubes, page), cubes })
  }

  found
}

// Covers each layer with pages from its own front left, so that one that fits isn't split. Returns
// the first that has a cube left.
fn next_page(pose: [Cube], left: [Cube], columns: Int, rows: Int) -> Frame {
  require columns >= 1 and rows >= 1
  proved require every cube in left { pose.has(cube) }
  claim result.columns == columns and result.rows == rows
  claim any cube in left { result.has(cube) }

  corners = left.map(cube => {
    low = grid.low_corner(pose.filter(other => other.z == cube.z))
    Cube { ..cube, x: cube.x - (cube.x - low.x) % columns, y: cube.y - (cube.y - low.y) % rows }
  })

  corner = corners.min_by(at => (at.z, at.y, at.x)) else panic("a cube is left")
  Frame { corner, columns, rows }
}

// Showing the whole piece's rows and columns makes its layers easier to line up, if there's room.
fn frame_for(pose: [Cube], cubes: [Cube], page: Frame) -> Frame {
  proved require every cube in cubes { pose.has(cube) and page.has(cube) }
  claim result.columns <= page.columns and result.rows <= page.rows
  claim every cube in cubes { result.has(cube) }

  whole = grid.extent(pose)
  shown = if whole.x <= page.columns and whole.y <= page.rows { pose } else { cubes }
  size = grid.extent(shown)
  Frame {
    corner: Cube { ..grid.low_corner(shown), z: page.corner.z },
    columns: size.x,
    rows: size.y,
  }
}

// Returns whether the cube is glued on top of another of its piece.
pub fn has_dot(pose: [Cube], cube: Cube) -> Bool {
  claim result == any other in pose {
    other.x == cube.x and other.y == cube.y and other.z == cube.z - 1
  }

  pose.has(cube.moved(:down))
}

// Returns those of the template's cubes that nothing holds until a higher layer is on.
pub fn Template.loose_cubes(self, pose: [Cube]) -> List<Cube> {
  claim every cube in result { @cubes.has(cube) }
  claim every cube in @cubes {
    if pose.has(cube) and @frame.has(cube) {
      result.has(cube) == any part: List<Cube> {
        part.has(cube) and grid.drops(part, pose.filter(other => other.z <= @frame.corner.z))
      }
    }
  }

  unheld = grid.unheld(pose.filter(other => other.z <= @frame.corner.z))
  @cubes.filter(cube => unheld.has(cube))
}

// Counts each face that two of the piece's cubes share.
pub fn joint_count(pose: [Cube]) -> Int {
  pose.sum(
    cube => [cube.moved(:right), cube.moved(:back), cube.moved(:up)].count(next => pose.has(next))
  )
}
