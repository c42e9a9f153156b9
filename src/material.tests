import random
import ./model

expect share_out(700, [1.0, 2.0, 4.0]) == [100, 200, 400]
expect share_out(11, [1.0, 1.0, 1.0]) == [3, 4, 4]
expect share_out(11, [2.0, 1.0, 1.0]) == [6, 2, 3]
expect share_out(10, [0.0, 0.0, 5.0]) == [1, 1, 8]
expect share_out(3, [9.0, 0.0, 1.0]) == [1, 1, 1]
expect share_out(Int.max_value(), [1e-300, 1e-300]) == [(1 << 62) - 1, 1 << 62]
expect share_out(9, []) is none and share_out(9, [0.0, 0.0]) is none
expect share_out(9, [1.0, F64.infinity()]) is none and share_out(9, [1.0, F64.nan()]) is none

test "no share is further from its proportion than a unit for each strut" (
  first: u8,
  rest: List<u8>,
  spare: u16,
) {
  work = (rest.map(part => Int(part)) + [Int(first) + 1]).sorted()
  budget = work.size + spare
  shares = share_out(budget, work.map(part => F64(part))) else panic("not shared")
  for at, units in shares {
    expect F64(units).is_near(F64(budget * work[at]) / F64(work.sum()), F64(work.size))
  }
}

expect share_braced(1000, [4.0, 0.0], [4.0, 5.0], 0.1) == [945, 55]
expect share_braced(1000, [1.0, 6.0, 3.0], [2.0, 1.0, 1.0], 0.5) == [250, 500, 250]
expect share_braced(900, [9.0, 0.0], [4.0, 5.0], 1.0) == [400, 500]
expect share_braced(9, [], [], 0.1) is none and share_braced(9, [0.0], [1.0], 0.1) is none

test "a strut can fall short only once the others have their least shares" {
  // The second strut's work is 26% of the total, but only 19.5% is left for it.
  expect share_braced(1000, [0.0, 26.0, 74.0], [1.0, 1.0, 1.0], 0.75) == [250, 250, 500]
}

test "a least share that's a whole number isn't lost to rounding" {
  (count, length) = (each(1..30), each(0.1, 2.0.sqrt(), 1e300))
  expect least_shares(100 * count, List.filled(count, length), 0.29) == List.filled(count, 29)
}

test "in a tight budget one unit comes first, and the least shares give way evenly" {
  lengths = [100.0, 1e-3, 1e-3, 100.0, 1e-3, 1e-3, 1e-3, 1e-3]
  expect share_braced(22, lengths, lengths, 1.0) == [8, 1, 1, 8, 1, 1, 1, 1]
}

test "the largest budget is shared with full bracing" {
  budget = Int.max_value()
  expect share_braced(budget, [1.0], [3.0], 1.0) == [budget]
  expect share_braced(budget, [1.0, 0.0], [3.0, 3.0], 1.0) == [budget / 2, budget / 2 + 1]
}

test "braced shares agree with the textbook, to a unit for each strut" (seed: u32) {
  var rng = random.new(seed)
  lengths = List.filled_by(1 + rng.below(12), _ => 0.1 + 30.0 * rng.float().powi(3))
  var work = lengths.map(length => length * F64(rng.below(3)) * rng.float())
  work[0] += 1.0
  budget = work.size + rng.below([5, 100, 1_000_000][rng.below(3)])
  bracing = [0.0, rng.float(), 1.0][rng.below(3)]
  shares = share_braced(budget, work, lengths, bracing) else panic("not shared")
  least = model.least_shares(budget, lengths, bracing)
  if math.sum(least) > F64(budget) {
    for at, units in shares { expect 1.0 <= F64(units) <= least[at] }
    return
  }

  for at, exact in model.braced_shares(budget, work, least) {
    expect F64(shares[at]) >= least[at] and F64(shares[at]).is_near(exact, F64(work.size))
    expect work[at] > 0.0 or F64(shares[at]) == least[at]
  }
}
