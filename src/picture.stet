// Fragments of SVG that know their own size, so that they can be laid out.
import markup
import ./grid { Cube }
import ./view { Face, Point }

pub data Bounds { left: Int, top: Int, right: Int, bottom: Int }

pub fn Bounds.around(points: [Point]) -> Bounds {
  require points.size > 0

  var bounds = Bounds {
    left: points[0].x,
    top: points[0].y,
    right: points[0].x,
    bottom: points[0].y,
  }

  for point in points {
    bounds = bounds.union(Bounds { left: point.x, top: point.y, right: point.x, bottom: point.y })
  }

  bounds
}

pub fn Bounds.union(self, other: Bounds) -> Bounds {
  Bounds {
    left: min(@left, other.left),
    top: min(@top, other.top),
    right: max(@right, other.right),
    bottom: max(@bottom, other.bottom),
  }
}

pub fn Bounds.width(self) -> Int { @right - @left }
pub fn Bounds.height(self) -> Int { @bottom - @top }

pub fn Bounds.percent_to_fit(self, width: Int, height: Int) -> Int {
  min(100, min(100 * width / @width(), 100 * height / @height()))
}

pub data Picture { svg: Html, bounds: Bounds }

// Draws `above` over this picture.
pub fn Picture.under(self, above: Picture) -> Picture {
  Picture { svg: "{@svg}{above.svg}", bounds: @bounds.union(above.bounds) }
}

// No picture grows, or shrinks to nothing.
pub type Percent = Int where 1 <= it <= 100

// Draws the picture at a percentage of its size, with its center at x and y.
pub fn Picture.centered(self, x: Int, y: Int, percent: Percent) -> Html {
  left = x - (@bounds.left + @bounds.right) * percent / 200
  top = y - (@bounds.top + @bounds.bottom) * percent / 200
  scale = (F64(percent) / 100.0).to_fixed(2)
  "<g class='picture' transform='translate({left} {top}) scale({scale})'>{@svg}</g>\n"
}

// Returns the largest percentage, up to full size, at which all of the pictures fit in the room.
pub fn percent_to_fit(pictures: [Picture], width: Int, height: Int) -> Int {
  var percent = 100
  for picture in pictures {
    percent = min(percent, picture.bounds.percent_to_fit(width, height))
  }

  percent
}

pub fn point_list(points: [Point]) -> Text { points.map(at => "{at.x},{at.y}").join(" ") }

table shade(face: Face) -> (Str, Str) {
  :top   => ("#fff", "0.3")
  :front => ("#000", "0")
  :right => ("#000", "0.2")
}

// The one cube that `cubes` refers to. It takes its colors from each place where it's used.
pub fn definitions() -> Html {
  var faces = List<Html>()
  for face in Face.all {
    points = point_list(view.corners(Cube { x: 0, y: 0, z: 0 }, face))
    (color, opacity) = shade(face)
    faces.push("<polygon points='{points}' stroke='none'/>")
    faces.push("<polygon points='{points}' fill='{color}' fill-opacity='{opacity}'/>")
  }

  "<defs><g id='cube' stroke-width='1.1' stroke-linejoin='round'>{faces}</g></defs>\n"
}

pub data Paint { fill: Text, edge: Text }
pub data PaintedCube { cube: Cube, paint: Paint }

// The uncut solid has this color.
pub const wood = Paint { fill: "#dfb782", edge: "#6b4e2c" }

pub fn painted(shape: [Cube], paint: Paint) -> List<PaintedCube> {
  shape.map(cube => PaintedCube { cube, paint })
}

pub fn outline_points(cube: Cube) -> List<Point> {
  Face.all.flat_map(face => view.corners(cube, face))
}

// Draws the cubes from the farthest to the nearest.
pub fn cubes(items: [PaintedCube]) -> Picture {
  require items.size > 0

  var uses = List<Html>()
  for item in items.sorted_by(each => view.nearness(each.cube)) {
    Point { x, y } = view.project(item.cube)
    Paint { fill, edge } = item.paint
    uses.push("<use href='#cube' x='{x}' y='{y}' fill='{fill}' stroke='{edge}'/>")
  }

  Picture {
    svg: "{uses}",
    bounds: Bounds.around(items.flat_map(item => outline_points(item.cube))),
  }
}
