// Shares out the budget in whole units.

// The hardest worker's weight. No strut weighs less than 1, so that however large the budget is,
// the thinnest strut is never too slight for the solver to notice beside the thickest.
const full_weight = 1 << 32

type Weight = Int where 1 <= it <= full_weight

// Divides the budget in proportion to `work`, giving each at least one unit. Shares are rounded
// down, and the scraps pass on to later ones. So with the work in rising order, a strut that's
// slowly withering does lose a unit, where rounding to the nearest would keep it alive for good.
pub fn share_out(budget: Int, work: [F64]) -> List<Int> {
  require 1 <= work.size <= budget

  claim result.size == work.size and result.sum() == budget
  claim every units in result { units >= 1 }

  most = work.max() else panic("there's at least one strut")
  divide(budget, work.map(part => weight_of(part / most)))
}

fn weight_of(fraction: F64) -> Weight {
  weight = (fraction * F64(full_weight)).round().to_int(0, full_weight)
    else panic("work is finite, and some strut does some")
  max(weight, 1)
}

fn divide(budget: Int, weights: [Weight]) -> List<Int> {
  require 1 <= weights.size <= budget

  claim result.size == weights.size and result.sum() == budget
  claim every units in result { units >= 1 }

  var shares = List<Int>(), units_left = budget, weight_left = weights.sum(weight => i128(weight))
  for at, weight in weights {
    invariant shares.size == at and shares.sum() + units_left == budget
    invariant weight_left == weights[at..].sum(later => i128(later))
    invariant units_left >= weights.size - at and (at < weights.size or units_left == 0)

    fair = Int(i128(units_left) * weight / weight_left)
    others = weights.size - at - 1
    units = fair.clamp(1, units_left - others)
    shares.push(units)
    units_left -= units
    weight_left -= weight
  }

  shares
}
