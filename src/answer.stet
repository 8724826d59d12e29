// The drawings of the assembly. Each move is seen from the front, so the solid never has to turn.
import markup
import ./balance
import ./grid { Cube, Direction }
import ./parts { Label, Part, ink }
import ./picture { Bounds, Paint, PaintedCube, Picture }
import ./puzzle { Puzzle }
import ./sliding { Step }
import ./turns { Turn }
import ./view { Point }
import ./visibility { is_arrow_hidden_at, is_piece_hidden }

// How a piece is shown once it's in place.
pub type Viewpoint = from_front | from_behind | through_others

// One step, as it looks on the way in and once it's done.
pub data StepDrawing {
  label: Label,
  instruction: Text,
  moving: Picture,
  seated: Picture,
  seen: Viewpoint,
}

pub fn draw_steps(design: Puzzle, pieces: [Part]) -> List<StepDrawing> {
  floor = footprint(design.target.cubes)
  var drawn = List<StepDrawing>(), earlier = List<PaintedCube>()
  for index, step in design.steps {
    label = label_at(pieces, index)
    placed = sliding.placed_by(design.steps[..index])
    distance = standoff(step, placed)
    approaching = picture.painted(drawn_back(step, distance), label.paint())
    seen = viewpoint(step.cubes, placed)
    piece = picture.painted(step.cubes, label.paint())
    drawn.push(StepDrawing {
      label,
      instruction: instruction(step, design.steps[..index]),
      moving: floor
        .under(picture.cubes(copy earlier + approaching))
        .under(arrow(step, distance, placed)),
      seated: draw_seated(seen, piece, earlier, design.target.cubes),
      seen,
    })

    earlier += picture.painted(step.cubes, Paint { fill: label.pale, edge: "#857b70" })
  }

  drawn
}

// Returns the first viewpoint that shows the piece.
fn viewpoint(piece: [Cube], placed: [Cube]) -> Viewpoint {
  if not is_piece_hidden(piece, placed) { return :from_front }

  turn = view.about_face
  is_hidden_behind = is_piece_hidden(turn.about_origin(piece), turn.about_origin(placed))
  if is_hidden_behind { :through_others } else { :from_behind }
}

fn draw_seated(
  seen: Viewpoint,
  piece: [PaintedCube],
  earlier: [PaintedCube],
  target: [Cube],
) -> Picture {
  scene = copy earlier + piece
  match seen {
    :from_front => footprint(target).under(picture.cubes(scene))
    :from_behind => {
      turn = view.about_face
      turned = scene.map(item => PaintedCube { ..item, cube: turn.apply(item.cube) })
      footprint(turn.about_origin(target)).under(picture.cubes(turned))
    }
    :through_others => footprint(target).under(picture.cubes(scene)).under(showing_through(piece))
  }
}

// Dashed edges and a see-through color keep the piece from seeming to be in front of the others.
fn showing_through(piece: [PaintedCube]) -> Picture {
  Picture { svg, bounds } = picture.cubes(piece)
  Picture { svg: "<g class='through' opacity='0.7' stroke-dasharray='3 2'>{svg}</g>", bounds }
}

// Draws the whole solid after a turn, with each piece in its own color.
pub fn finished(design: Puzzle, pieces: [Part], turn: Turn) -> Picture {
  picture.cubes(pieces.flat_map(part => {
    turned = turn.about_origin(design.steps[part.step].cubes)
    picture.painted(turned, part.label.paint())
  }))
}

fn label_at(pieces: [Part], step: Int) -> Label {
  part = pieces.first_where(each => each.step == step) else panic("each step has a part")
  part.label
}

table movement(from: Direction) -> Str {
  :up    => "Lower it from above."
  :front => "Slide it in from the front."
  :right => "Slide it in from the right."
  :left  => "Slide it in from the left."
  :back  => "Slide it in from behind."
  :down  => "Raise it from below."
}

fn instruction(step: Step, earlier: [Step]) -> Text {
  action = if earlier.is_empty() { "Set it on the table." } else { movement(step.from) }
  built = sliding.pieces_of(earlier) + [step.cubes]
  if balance.stands(built) { "{action}" } else { "{action} Steady it: it may tip." }
}

// Draws the squares on the table that the finished solid will stand on.
fn footprint(target: [Cube]) -> Picture {
  var squares = List<Html>(), corners = List<Point>()
  for cube in target {
    if cube.z > 0 { continue }
    outline = view.corners(cube.moved(:down), :top)
    squares.push("<polygon points='{picture.point_list(outline)}'/>")
    corners += outline
  }

  Picture {
    svg: "<g fill='#f3eee5' stroke='#c9bfaf'>{squares}</g>",
    bounds: Bounds.around(corners),
  }
}

fn drawn_back(step: Step, distance: Int) -> List<Cube> {
  step.cubes.map(cube => cube.moved(step.from, distance))
}

// Returns how far back along its path to draw the piece, so that it neither hides the others nor is
// hidden by them.
fn standoff(step: Step, placed: [Cube]) -> Int {
  var distance = 2
  while overlaps_on_page(drawn_back(step, distance), placed) { distance += 1 }
  distance + 1
}

fn overlaps_on_page(piece: [Cube], placed: [Cube]) -> Bool {
  piece.any(cube => {
    picture.outline_points(cube).any(point => placed.any(other => view.covers(other, point)))
  })
}

// Returns where the middle of the face that leads the cube's way in is drawn.
fn leading_face(cube: Cube, from: Direction) -> Point {
  far_corner = cube.moved(from, -1).plus(Cube { x: 1, y: 1, z: 1 })
  view.midpoint(view.project(cube), view.project(far_corner))
}

// Draws the path of one of the piece's leading cubes, up to where it stops. It takes the cube whose
// path is least hidden, and which comes up against something if possible.
fn arrow(step: Step, distance: Int, placed: [Cube]) -> Picture {
  scene = placed + drawn_back(step, distance)
  leaders = step.cubes.filter(
    cube => not step.cubes.any(other => other != cube and sliding.is_in_way(other, step.from, cube))
  )
  guide = leaders.min_by(cube => {
    path = List.filled_by(distance, back => cube.moved(step.from, back))
    stop = cube.moved(step.from, -1)
    is_stopped = stop.z < 0 or placed.has(stop)
    (path.count(spot => is_arrow_hidden_at(spot, scene)), not is_stopped, -view.nearness(cube))
  }) else panic("some cube of a piece is in the lead")

  arrow_to(leading_face(guide, step.from), step.from, distance)
}

// The arrow is half a cube shorter than the path, to leave a gap at its tail.
fn arrow_to(tip: Point, from: Direction, distance: Int) -> Picture {
  stride = view.project(Cube { x: from.x, y: from.y, z: from.z })
  tail = Point { x: tip.x + stride.x * distance, y: tip.y + stride.y * distance }
  length = (F64(stride.x).hypot(F64(stride.y)) * (F64(distance) - 0.5)).to_fixed(1)
  angle = F64(-stride.y).atan2(F64(-stride.x)).to_degrees().to_fixed(1)
  svg: Html = """
    <path class='arrow' transform='translate({tip.x} {tip.y}) rotate({angle})' fill='{ink}' stroke='#fff' stroke-linejoin='round' d='M0 0L-14 -7V-2H-{length}V2H-14V7Z'/>
    """
  Picture { svg, bounds: Bounds.around([tail, tip]) }
}
