// Draws a shape layer by layer, from above. This shows every cube, even one that's hidden from all
// sides.
import markup
import ./grid { Cube }
import ./picture { Bounds, Paint, Picture }

const cell = 15
const layer_gap = 16
const label_height = 16
const blank = Paint { fill: "none", edge: "#ddd5c9" }

// The shape's low corner is at the origin. Its layers are in reading order, from the base up.
pub fn draw(shape: [Cube], paint: Paint, per_row: Int) -> Picture {
  draw_some(shape, paint, per_row, 0, grid.extent(shape).z)
}

// Draws just the layers whose z is in from..to.
pub fn draw_some(shape: [Cube], paint: Paint, per_row: Int, from: Int, to: Int) -> Picture {
  require shape.size > 0 and per_row >= 1 and from < to

  size = grid.extent(shape)
  var layers = List<Html>()
  for z in from..to {
    x = (z - from) % per_row * across(size)
    y = (z - from) / per_row * down(size)
    layers.push("<g class='layer' transform='translate({x} {y})'>{layer(shape, z, paint)}</g>")
  }

  Picture { svg: "{layers}", bounds: bounds(Cube { ..size, z: to - from }, per_row) }
}

// These are the distances from one layer to the next, for a shape whose extent is `size`.
fn across(size: Cube) -> Int { size.x * cell + layer_gap }
fn down(size: Cube) -> Int { size.y * cell + label_height + layer_gap }

pub fn bounds(size: Cube, per_row: Int) -> Bounds {
  right = min(size.z, per_row) * across(size) - layer_gap
  bottom = size.z.ceil_div(per_row) * down(size) - layer_gap
  Bounds { left: 0, top: 0, right, bottom }
}

// Returns how many layers to put in a row, to draw a shape of this extent as large as the room
// allows. It takes no more rows than that needs.
pub fn best_per_row(size: Cube, width: Int, height: Int) -> Int {
  choices = List.filled_by(size.z, extra_rows => size.z.ceil_div(extra_rows + 1))
  choices.min_by(per_row => -bounds(size, per_row).percent_to_fit(width, height))
    else panic("a shape has a layer")
}

// Returns how many of the shape's layers fit side by side. One that's too wide gets its own row.
pub fn per_row_within(shape: [Cube], width: Int) -> Int {
  require shape.size > 0

  max((width + layer_gap) / across(grid.extent(shape)), 1)
}

// Returns how many rows of the shape's layers fit one above another.
pub fn rows_within(shape: [Cube], height: Int) -> Int {
  require shape.size > 0

  (height + layer_gap).floor_div(down(grid.extent(shape)))
}

fn layer(shape: [Cube], z: Int, paint: Paint) -> Html {
  size = grid.extent(shape)
  var squares = List<Html>()
  for spot in grid.block(size.x, size.y, 1) {
    if not shape.has(Cube { ..spot, z }) { squares.push(square(spot, size, blank)) }
  }

  for cube in shape {
    if cube.z == z { squares.push(square(cube, size, paint)) }
  }

  name = if size.z == 1 { "plan" } else if z == 0 { "base" } else { "+{z}" }
  """
    {squares}
    <text class='hint' x='{size.x * cell / 2}' y='{size.y * cell + 14}'>{name}</text>
    """
}

// The front of the shape is toward the bottom of the page.
fn square(spot: Cube, size: Cube, paint: Paint) -> Html {
  x = spot.x * cell
  y = (size.y - 1 - spot.y) * cell
  "<rect x='{x}' y='{y}' width='{cell}' height='{cell}' fill='{paint.fill}' stroke='{paint.edge}'/>"
}
