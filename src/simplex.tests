expect can_mix([[1.0, 0.0], [1.0, 2.0]], [3.0, 4.0])
expect not can_mix([[1.0, 0.0], [1.0, 2.0]], [1.0, 4.0])  // It would take -1 of the first.
expect can_mix([], [0.0]) and not can_mix([], [1.0])

type Factor = Int where -3 <= it <= 3
type Amount = Int where 0 <= it <= 2

test "it finds any mix that was really made" (recipe: List<([Factor; 4], Amount)>) {
  totals = List.filled_by(4, at => recipe.sum(((factors, amount)) => factors[at] * amount))
  signs = totals.map(total => if total < 0 { -1 } else { 1 })
  ingredients = recipe.map(((factors, _)) => List.filled_by(4, at => F64(factors[at] * signs[at])))
  expect can_mix(ingredients, totals.map(total => F64(total.abs())))
}
