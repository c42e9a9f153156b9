// Shares out the budget in whole units.
import math

// The hardest worker's weight. No strut weighs less than 1, so that however large the budget is,
// the thinnest strut is never too slight for the solver to notice beside the thickest.
const full_weight = 1 << 32

// A least share is raised by this before it's rounded down, so that one that's really a whole
// number doesn't lose a unit to the floats' rounding.
const rounding_allowance = 1.0 + 1e-14

type Positive = Int where it >= 1

// A strut's call on the budget. `at` is the position of its share in the answer.
type Bid { at: Size, work: F64 = 0.0, least: Positive, weight: Positive }

// Divides the budget in proportion to `work`, giving each at least one unit. Shares are rounded
// down, and the scraps pass on to larger ones. So a strut that's slowly withering does lose a unit,
// where rounding to the nearest would keep it alive for good. Returns none if there's no work to go
// by, or it isn't finite.
pub fn share_out(budget: Int, work: [F64]) -> List<Int>? {
  require work.size <= budget

  claim if result is some(shares) { shares.size == work.size and spend(shares, budget) }

  share_above(budget, work, List.filled(work.size, 1))
}

// Gives each strut its least share. Those that earn more share the rest as in `share_out`.
pub fn share_braced(budget: Int, work: [F64], lengths: [F64], bracing: F64) -> List<Int>? {
  require work.size == lengths.size, work.size <= budget

  claim if result is some(shares) { shares.size == work.size and spend(shares, budget) }
  claim if result is some(shares) { give_least_shares(shares, budget, lengths, bracing) }

  if work.is_empty() { return none }
  least = least_shares(budget, lengths, bracing)
  if least.sum(units => i128(units)) > budget {
    // One unit each comes first, so the least shares are scaled down to fit.
    bids = List.filled_by(least.size, at => Bid { at, least: 1, weight: least[at] })
    return divide(budget, bids.sorted_by(bid => bid.weight))
  }

  share_above(budget, work_of_earners(budget, work, least), least)
}

// Each strut's least share by its length, or one unit if that's more.
pub fn least_shares(budget: Int, lengths: [F64], bracing: F64) -> List<Int> {
  require budget >= 1

  claim result.size == lengths.size and every units in result { units >= 1 }

  total = math.sum(lengths)
  lengths.map(length => {
    (bracing * F64(budget) * (length / total) * rounding_allowance).to_int_clamped(1, budget)
  })
}

// Returns the work, with zero for each strut that earns less than its least share. Those are then
// served first, and leave the rest to be shared in proportion.
fn work_of_earners(budget: Int, work: [F64], least: [Int]) -> List<F64> {
  proved require least.size == work.size
  claim result.size == work.size

  // A strut that joins the earners brings its least share into their pool.
  var earning = List.filled(work.size, 0.0), pooled_work = 0.0
  var pool = F64(i128(budget) - least.sum(units => i128(units)))
  rates = List.filled_by(work.size, at => (at, work[at] / F64(least[at])))
  for (at, _) in rates.sorted_by(((_, rate)) => -rate) {
    pooled_work += work[at]
    pool += F64(least[at])
    if work[at] / pooled_work * pool < F64(least[at]) { break }
    earning[at] = work[at]
  }

  earning
}

// Each strut has its least share, unless the budget can't cover those and a unit for each.
pub spec fn give_least_shares(shares: [Int], budget: Int, lengths: [F64], bracing: F64) -> Bool {
  1 <= budget <= Int.max_value()
    and shares.size == lengths.size <= 1 << 48
    and if least_shares(budget, lengths, bracing) returns least and least.sum() <= budget {
      every at, units in shares { units >= least[at] }
    }
}

pub spec fn spend(shares: [Int], budget: Int) -> Bool {
  shares.sum() == budget and every units in shares { units >= 1 }
}

fn share_above(budget: Int, work: [F64], least: [Int]) -> List<Int>? {
  proved require least.size == work.size, least.sum() <= budget, every units in least { units >= 1 }

  claim if result is some(shares) { shares.size == work.size and shares.sum() == budget }
  claim if result is some(shares) {
    every at, units in shares { units >= least[at] }
  }

  most = try work.max()
  var weights = List<Positive>()
  for part in work { weights.push(try weight_of(part / most)) }
  bids = List.filled_by(work.size, at => Bid {
    at,
    work: work[at],
    least: least[at],
    weight: weights[at],
  })

  divide(budget, bids.sorted_by(bid => bid.work))
}

fn weight_of(fraction: F64) -> Positive? {
  weight = try (fraction * F64(full_weight)).round().to_int(0, full_weight)
  max(weight, 1)
}

// Serves the bids in order, each from what the earlier ones have left.
fn divide(budget: Int, bids: [Bid]) -> List<Int> {
  proved require not bids.is_empty(), bids.sum(bid => bid.least) <= budget
  proved require every bid in bids { bid.at < bids.size }

  claim result.size == bids.size and result.sum() == budget
  claim every bid in bids { result[bid.at] >= bid.least }

  var shares = List.filled(bids.size, 0), units_left = budget
  var weight_left = bids.sum(bid => i128(bid.weight)), owed = bids.sum(bid => i128(bid.least))
  for turn, bid in bids {
    invariant shares.sum() + units_left == budget and every units in shares { 0 <= units }
    invariant weight_left == bids[turn..].sum(later => i128(later.weight))
    invariant owed == bids[turn..].sum(later => i128(later.least))
    invariant units_left >= owed and (turn < bids.size or units_left == 0)

    // A share only ever grows, so whoever has been served keeps their least.
    invariant every served in bids[..turn] { shares[served.at] >= served.least }

    owed -= bid.least
    fair = Int(i128(units_left) * bid.weight / weight_left)
    units = fair.clamp(bid.least, units_left - Int(owed))
    shares[bid.at] += units
    units_left -= units
    weight_left -= bid.weight
  }

  shares
}
