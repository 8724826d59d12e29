// The first phase of the simplex method, which finds whether equations have a solution in which no
// unknown is negative.

// Anything smaller is taken for a rounding error, in one equation and in the sum of them all.
const noise = 1e-9
const tolerance = 1e-7

// `factors` ends with the right-hand side. `unknown` is the one that it has been solved for.
type Equation { factors: List<F64>, unknown: Int? = none }

// Returns whether some amounts of the ingredients, none negative, add up to `wanted`.
pub fn can_mix(ingredients: [List<F64>], wanted: [F64]) -> Bool {
  require wanted.all(total => total >= 0.0)
  require ingredients.all(ingredient => ingredient.size == wanted.size)

  right_side = ingredients.size
  var equations = List.filled_by(wanted.size, index => {
    Equation { factors: ingredients.map(ingredient => ingredient[index]) + [wanted[index]] }
  })

  // The sum of the unsolved equations. Its right-hand side is how much is still missing.
  var unsolved = List.filled(right_side + 1, 0.0)
  for equation in equations { add_multiple(edit unsolved, equation.factors, 1.0) }

  // Taking the first useful unknown, and breaking ties by the unknown, keeps it from cycling.
  while unsolved[right_side] > tolerance {
    next = unsolved[..right_side].find_where(factor => factor > tolerance) else return false
    tightest = equations.find_min_by(
      equation => (equation.room_for(next), equation.unknown else -1)
    ) else panic("something is missing, so there's an equation")
    scale = equations[tightest].factors[next]
    solved = equations[tightest].factors.map(factor => factor / scale)
    for edit equation in equations { eliminate(next, edit equation.factors, solved) }
    eliminate(next, edit unsolved, solved)
    equations[tightest] = Equation { factors: solved, unknown: next }
  }

  true
}

// Returns how large the unknown can get before the right-hand side runs out.
fn Equation.room_for(self, unknown: Int) -> F64 {
  if @factors[unknown] <= noise { return F64.infinity() }
  left = @factors[@factors.size - 1]
  if left <= noise { 0.0 } else { left / @factors[unknown] }
}

fn eliminate(unknown: Int, edit factors: List<F64>, solved: [F64]) {
  times = -factors[unknown]
  if times != 0.0 { add_multiple(edit factors, solved, times) }
}

fn add_multiple(edit factors: List<F64>, others: [F64], times: F64) {
  for index, other in others { factors[index] += times * other }
}
