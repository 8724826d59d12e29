// Whether loose pieces stay up when the hands let go.
import ./grid { Cube }
import ./simplex

// Nothing can be balanced on the very edge of a cube, so a face only bears weight this far in.
const rim = 0.01

// Returns whether the faces that the pieces rest on can hold them all up at once. It leaves out
// friction and wedging from the side, so false only means that something could tip.
pub fn stands(pieces: [List<Cube>]) -> Bool {
  var owners = Map<Cube, Int>()
  for index, piece in pieces {
    for cube in piece { owners[cube] = index }
  }

  var needed = Lift(pieces.size), pushes = List<List<F64>>()
  for cube, upper in owners {
    needed.add(upper, 1.0, F64(cube.x) + 0.5, F64(cube.y) + 0.5)
    lower = owners.get(cube.moved(:down))
    if cube.z > 0 and (lower is none or lower == upper) { continue }

    // Any pressure on a face amounts to a push at each of its corners.
    for x in [F64(cube.x) + rim, F64(cube.x + 1) - rim] {
      for y in [F64(cube.y) + rim, F64(cube.y + 1) - rim] {
        var push = Lift(pieces.size)
        push.add(upper, 1.0, x, y)
        if lower is some(bearer) { push.add(bearer, -1.0, x, y) }
        pushes.push(push.totals)
      }
    }
  }

  simplex.can_mix(pushes, needed.totals)
}

// For each piece in turn, an upward force and its moments about the table's two axes.
type Lift { totals: List<F64> }

fn Lift.new(piece_count: Size) -> Lift { Lift { totals: List.filled(3 * piece_count, 0.0) } }

fn Lift.add(edit self, piece: Int, force: F64, x: F64, y: F64) {
  @totals[3 * piece] += force
  @totals[3 * piece + 1] += force * x
  @totals[3 * piece + 2] += force * y
}
