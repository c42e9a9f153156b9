// Shares out the budget in whole units.

// The hardest worker's weight. No strut weighs less than 1, so that however large the budget is,
// the thinnest strut is never too slight for the solver to notice beside the thickest.
const full_weight = 1 << 32

type Positive = Int where it >= 1

// A strut's call on the budget. `at` is the position of its share in the answer.
type Bid { at: Size, least: Positive, weight: Positive }

// Divides the budget in proportion to `work`, giving each at least one unit. Shares are rounded
// down, and the scraps pass on to larger ones. So a strut that's slowly withering does lose a unit,
// where rounding to the nearest would keep it alive for good. Returns none if there's no work to go
// by, or it isn't finite.
pub fn share_out(budget: Int, work: [F64]) -> List<Int>? {
  require work.size <= budget

  claim if result is some(shares) { shares.size == work.size and spend(shares, budget) }

  share_above(budget, work, List.filled(work.size, 1))
}

pub spec fn spend(shares: [Int], budget: Int) -> Bool {
  shares.sum() == budget and every units in shares { units >= 1 }
}

fn share_above(budget: Int, work: [F64], least: [Int]) -> List<Int>? {
  proved require least.size == work.size, least.sum() <= budget, every units in least { units >= 1 }

  claim if result is some(shares) { shares.size == work.size and shares.sum() == budget }
  claim if result is some(shares) {
    every at, units in shares { units >= least[at] }
  }

  most = try work.max()
  var weights = List<Positive>()
  for part in work { weights.push(try weight_of(part / most)) }
  bids = List.filled_by(work.size, at => Bid { at, least: least[at], weight: weights[at] })
  divide(budget, bids.sorted_by(bid => work[bid.at]))
}

fn weight_of(fraction: F64) -> Positive? {
  weight = try (fraction * F64(full_weight)).round().to_int(0, full_weight)
  max(weight, 1)
}

// Serves the bids in order, each from what the earlier ones have left.
fn divide(budget: Int, bids: [Bid]) -> List<Int> {
  proved require not bids.is_empty(), bids.sum(bid => bid.least) <= budget
  proved require every bid in bids { bid.at < bids.size }

  claim result.size == bids.size and result.sum() == budget
  claim every bid in bids { result[bid.at] >= bid.least }

  var shares = List.filled(bids.size, 0), units_left = budget
  var weight_left = bids.sum(bid => i128(bid.weight)), owed = bids.sum(bid => i128(bid.least))
  for turn, bid in bids {
    invariant shares.sum() + units_left == budget and every units in shares { 0 <= units }
    invariant weight_left == bids[turn..].sum(later => i128(later.weight))
    invariant owed == bids[turn..].sum(later => i128(later.least))
    invariant units_left >= owed and (turn < bids.size or units_left == 0)
    invariant every served in bids[..turn] { shares[served.at] >= served.least }

    owed -= bid.least
    fair = Int(i128(units_left) * bid.weight / weight_left)
    units = fair.clamp(bid.least, units_left - Int(owed))
    shares[bid.at] += units
    units_left -= units
    weight_left -= bid.weight
  }

  shares
}
