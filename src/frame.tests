import ./samples { are_near, bracket, load, sketch }

fn stiffness(lattice: Lattice, units: [Int]) -> F64 {
  members =
    solve_members(lattice, List.filled_by(units.size, at => at), units) else panic("unsolved")
  measure(lattice, members)?.stiffness else panic("unmeasured")
}

test "a member has a tension for each load set" {
  var lattice = bracket()
  lattice.load_sets.push([load(2, 6.0, 0.0)])
  [sloping, level] = (solve_members(lattice, [1, 0], [50, 32]) else []) else panic("unsolved")
  expect (sloping.from, sloping.to, sloping.thickness()) == (1, 2, 10.0)
  expect are_near(sloping.tensions, [10.0, 0.0]) and are_near(level.tensions, [-8.0, 6.0])
  expect level.effort().is_near(10.0, 1e-9)
}

test "a load that the struts can't balance has no answer" {
  expect solve_members(bracket(), [1], [1]) is none
}

test "an answer may leave a millionth of the largest load unbalanced, and no more" {
  (across, has_answer) = each((0.99e-6, true), (1.01e-6, false))
  size = each(1e-200, 1.0, 1e200)

  // Neither a larger set nor a load that the pin takes makes the limit any looser.
  var bar = sketch([(0.0, 0.0), (1.0, 0.0)], [(0, 1)], [0], [load(1, 1e9 * size, 0.0)])
  bar.load_sets.push([load(0, 1e9 * size, 0.0), load(1, size, 0.0), load(1, 0.0, across * size)])
  expect (solve_members(bar, [0], [1]) is not none) == has_answer
}

test "the check of balance catches one wrong tension, in any member and any set" {
  var lattice = bracket()
  lattice.load_sets += [[load(2, 6.0, 0.0)], []]
  var members = solve_members(lattice, [0, 1], [1, 1]) else panic("unsolved")
  expect are_balanced(lattice, members)
  members[each(0, 1)].tensions[each(0..3)] += each(1e-5, -1e-5, F64.infinity(), F64.nan())
  expect not are_balanced(lattice, members)
}

test "a bar's stiffness is its thickness over its length, whatever the loads" {
  loads = [load(1, each(1e-200, -3.0, 1e200), 0.0), load(0, 5.0, 5.0)]
  expect stiffness(sketch([(0.0, 0.0), (2.0, 0.0)], [(0, 1)], [0], loads), [12]).is_near(3.0, 1e-9)
}

test "a bracket's stiffness is its load over its sag" {
  // The struts stretch by -4 and 5, which drops the tip by 41 / 3.
  expect stiffness(bracket(), [32, 50]).is_near(6.0 / (41.0 / 3.0), 1e-9)
}

test "a frame has settled after ten rounds with no gain and no pruning" {
  stage = Stage { stiffness: 1.0, member_count: 5 }
  var frame = Frame { members: [], history: List.filled(10, stage) }
  expect not frame.is_settled()
  frame.history.push(stage)
  expect frame.is_settled()
  frame.history.push(each(Stage { ..stage, stiffness: 1.001 }, Stage { ..stage, member_count: 4 }))
  expect not frame.is_settled()
}

test "a gain of 0.001% in ten rounds counts as none, and so does a dip" {
  (latest, is_settled) = each((0.9, true), (1.000_009_9, true), (1.000_010_1, false))
  var history = List.filled(1, Stage { stiffness: 1.0, member_count: 5 })
  history.grow_by(10, Stage { stiffness: latest, member_count: 5 })
  expect Frame { members: [], history }.is_settled() == is_settled
}
