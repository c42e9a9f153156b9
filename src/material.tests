expect share_out(700, [1.0, 2.0, 4.0]) == [100, 200, 400]
expect share_out(11, [1.0, 1.0, 1.0]) == [3, 4, 4]
expect share_out(11, [2.0, 1.0, 1.0]) == [6, 2, 3]
expect share_out(10, [0.0, 0.0, 5.0]) == [1, 1, 8]
expect share_out(3, [9.0, 0.0, 1.0]) == [1, 1, 1]
expect share_out(Int.max_value(), [1e-300, 1e-300]) == [(1 << 62) - 1, 1 << 62]
expect share_out(9, []) is none and share_out(9, [0.0, 0.0]) is none
expect share_out(9, [1.0, F64.infinity()]) is none and share_out(9, [1.0, F64.nan()]) is none

test "no share is further from its proportion than a unit for each strut" (
  first: u8,
  rest: List<u8>,
  spare: u16,
) {
  work = (rest.map(part => Int(part)) + [Int(first) + 1]).sorted()
  budget = work.size + spare
  shares = share_out(budget, work.map(part => F64(part))) else panic("not shared")
  for at, units in shares {
    expect F64(units).is_near(F64(budget * work[at]) / F64(work.sum()), F64(work.size))
  }
}
