import ./samples { bracket, load }
import ./solving { solve_members }

test "the check of balance catches one wrong tension, in any member and any set" {
  var lattice = bracket()
  lattice.load_sets += [[load(2, 6.0, 0.0)], []]
  var members = solve_members(lattice, [0, 1], [1, 1]) else panic("unsolved")
  expect are_balanced(lattice, members)
  members[each(0, 1)].tensions[each(0..3)] += each(1e-5, -1e-5, F64.infinity(), F64.nan())
  expect not are_balanced(lattice, members)
}
