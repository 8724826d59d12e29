// Counts the ways that a set of pieces can fill a solid, by an exact-cover search.
import ./grid { Cube }
import ./masks { Mask }
import ./places
import ./search { Placement }
import ./solid { Solid }

// Counts the ways to fill the solid with all of the pieces, and stops once it has found `enough`.
// Pieces may be turned but not mirrored. Ways that differ by a rotation of the solid count as one.
pub fn count(target: Solid, pieces: [List<Cube>], enough: Int) -> Int {
  require enough >= 1

  if pieces.sum(piece => piece.size) != target.cubes.size { return 0 }
  symmetries = target.symmetries()
  var candidates = List<Placement>()
  for piece, shape in pieces {
    for mask in places.of(target, shape) {
      // Any way can be rotated to put the first piece in the least of its equivalent places.
      if piece == 0 and symmetries.any(symmetry => mask.rotated(symmetry) < mask) { continue }
      candidates.push(Placement { piece, mask })
    }
  }

  var whole = Mask {}
  for index in 0..target.cubes.size { whole = whole.plus(index) }

  search.divisions(whole, candidates, pieces.size, symmetries, enough).size
}
