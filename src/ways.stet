// Counts the ways that a set of pieces can fill a solid, by an exact-cover search.
import ./grid { Cube }
import ./masks { Mask }
import ./places
import ./solid { Solid }

// A place for one of the pieces.
data Placement { piece: Int, mask: Mask }

// Every way covers each cube and uses each piece, so a search can branch on any one of these.
type Need = cover(Int) | use(Int)

fn Placement.meets(self, need: Need) -> Bool {
  match need {
    :cover(index) => @mask.has(index)
    :use(piece) => @piece == piece
  }
}

type Search {
  symmetries: List<List<Int>>,
  piece_count: Int,
  enough: Int,
  chosen: List<Placement> = [],
  // A way is a division of the solid, so swapping two pieces of one shape doesn't make a new one.
  // Each is stored as the least of its rotations.
  found: Set<List<Mask>> = Set(),
}

fn Search.record(edit self) {
  images = @symmetries.map(symmetry => @chosen.map(part => part.mask.rotated(symmetry)).sorted())
  @found.add(images.min() else panic("not turning is a symmetry of every solid"))
}

// Finds each way to fill the `empty` cubes. The candidates are all the placements of unused pieces
// that lie wholly in them.
fn Search.fill(edit self, empty: Mask, candidates: [Placement]) {
  if @chosen.size == @piece_count { return @record() }

  need = @hardest_need(empty, candidates)
  var remaining = List<Placement>()
  for choice in candidates {
    if not choice.meets(need) { continue }
    remaining.clear()
    for other in candidates {
      if other.piece != choice.piece and not other.mask.overlaps(choice.mask) {
        remaining.push(other)
      }
    }

    @chosen.push(choice)
    @fill(empty.without(choice.mask), remaining)
    _ = @chosen.pop()
    if @found.size >= @enough { return }
  }
}

// Returns the open need that the fewest candidates meet. If none meets it, the search backs up.
fn Search.hardest_need(self, empty: Mask, candidates: [Placement]) -> Need {
  var by_cube = [0; 128], by_piece = List.filled(@piece_count, 0)
  for candidate in candidates {
    by_piece[candidate.piece] += 1
    candidate.mask.each_index(index => { by_cube[index] += 1 })
  }

  // A piece that has been used is no longer a need.
  for part in @chosen { by_piece[part.piece] = Int.max_value() }

  piece = by_piece.find_min_by(count => count) else panic("there's a piece left")
  var hardest = Need.use(piece), fewest = by_piece[piece]
  empty.each_index(index => {
    if by_cube[index] < fewest {
      hardest = :cover(index)
      fewest = by_cube[index]
    }
  })

  hardest
}

// Counts the ways to fill the solid with all of the pieces, and stops once it has found `enough`.
// Pieces may be turned but not mirrored. Ways that differ by a rotation of the solid count as one.
pub fn count(target: Solid, pieces: [List<Cube>], enough: Int) -> Int {
  require enough >= 1

  if pieces.sum(piece => piece.size) != target.cubes.size { return 0 }
  symmetries = target.symmetries()
  var candidates = List<Placement>()
  for piece, shape in pieces {
    for mask in places.of(target, shape) {
      // Any way can be rotated to put the first piece in the least of its equivalent places.
      if piece == 0 and symmetries.any(symmetry => mask.rotated(symmetry) < mask) { continue }
      candidates.push(Placement { piece, mask })
    }
  }

  var whole = Mask {}
  for index in 0..target.cubes.size { whole = whole.plus(index) }

  var search = Search { symmetries, piece_count: pieces.size, enough }
  search.fill(whole, candidates)
  search.found.size
}
