// Shares out the budget in whole units.

// The hardest worker's weight. No strut weighs less than 1, so that however large the budget is,
// the thinnest strut is never too slight for the solver to notice beside the thickest.
const full_weight = 1 << 32

type Weight = Int where 1 <= it <= full_weight

// Divides the budget in proportion to `work`, giving each at least one unit. Shares are rounded
// down, and the scraps pass on to later ones. So with the work in rising order, a strut that's
// slowly withering does lose a unit, where rounding to the nearest would keep it alive for good.
// Returns none if there's no work to go by, or it isn't finite.
pub fn share_out(budget: Int, work: [F64]) -> List<Int>? {
  require work.size <= budget

  claim if result is some(shares) { shares.size == work.size and shares.sum() == budget }
  claim if result is some(shares) {
    every units in shares { units >= 1 }
  }

  most = try work.max()
  var weights = List<Weight>()
  for part in work { weights.push(try weight_of(part / most)) }
  divide(budget, weights)
}

fn weight_of(fraction: F64) -> Weight? {
  weight = try (fraction * F64(full_weight)).round().to_int(0, full_weight)
  max(weight, 1)
}

fn divide(budget: Int, weights: [Weight]) -> List<Int> {
  require 1 <= weights.size <= budget

  claim result.size == weights.size and result.sum() == budget
  claim every units in result { units >= 1 }

  var shares = List<Int>(), units_left = budget, weight_left = weights.sum(weight => i128(weight))
  for at, weight in weights {
    invariant shares.size == at and shares.sum() + units_left == budget
    invariant weight_left == weights[at..].sum(later => i128(later))
    invariant units_left >= weights.size - at and (at < weights.size or units_left == 0)

    fair = Int(i128(units_left) * weight / weight_left)
    others = weights.size - at - 1
    units = fair.clamp(1, units_left - others)
    shares.push(units)
    units_left -= units
    weight_left -= weight
  }

  shares
}
