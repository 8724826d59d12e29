// Draws a shape layer by layer, from above. This shows every cube, even one that's hidden from all
// sides.
import markup
import ./grid { Cube }
import ./picture { Bounds, Paint, Picture }

const cell = 15
const layer_gap = 16
const label_height = 16
const blank = Paint { fill: "none", edge: "#ddd5c9" }

// The shape's low corner is at the origin. Its layers are in reading order, from the base up.
pub fn draw(shape: [Cube], paint: Paint, per_row: Int) -> Picture {
  draw_some(shape, paint, per_row, 0, grid.extent(shape).z)
}

// Draws just the layers whose z is in from..to.
pub fn draw_some(shape: [Cube], paint: Paint, per_row: Int, from: Int, to: Int) -> Picture {
  require shape.size > 0 and per_row >= 1 and from < to

  size = grid.extent(shape)
  across = size.x * cell + layer_gap
  down = size.y * cell + label_height + layer_gap
  var layers = List<Html>()
  for z in from..to {
    x = (z - from) % per_row * across
    y = (z - from) / per_row * down
    layers.push("<g class='layer' transform='translate({x} {y})'>{layer(shape, z, paint)}</g>")
  }

  right = min(to - from, per_row) * across - layer_gap
  bottom = (to - from).ceil_div(per_row) * down - layer_gap
  Picture { svg: "{layers}", bounds: Bounds { left: 0, top: 0, right, bottom } }
}

// Returns how many of the shape's layers fit side by side. One that's too wide gets its own row.
pub fn per_row_within(shape: [Cube], width: Int) -> Int {
  require shape.size > 0

  max((width + layer_gap) / (grid.extent(shape).x * cell + layer_gap), 1)
}

// Returns how many rows of the shape's layers fit one above another.
pub fn rows_within(shape: [Cube], height: Int) -> Int {
  require shape.size > 0

  (height + layer_gap).floor_div(grid.extent(shape).y * cell + label_height + layer_gap)
}

fn layer(shape: [Cube], z: Int, paint: Paint) -> Html {
  size = grid.extent(shape)
  var squares = List<Html>()
  for spot in grid.block(size.x, size.y, 1) {
    if not shape.has(Cube { ..spot, z }) { squares.push(square(spot, size, blank)) }
  }

  for cube in shape {
    if cube.z == z { squares.push(square(cube, size, paint)) }
  }

  name = if size.z == 1 { "plan" } else if z == 0 { "base" } else { "+{z}" }
  """
    {squares}
    <text class='hint' x='{size.x * cell / 2}' y='{size.y * cell + 14}'>{name}</text>
    """
}

// The front of the shape is toward the bottom of the page.
fn square(spot: Cube, size: Cube, paint: Paint) -> Html {
  x = spot.x * cell
  y = (size.y - 1 - spot.y) * cell
  "<rect x='{x}' y='{y}' width='{cell}' height='{cell}' fill='{paint.fill}' stroke='{paint.edge}'/>"
}
