import ./samples { bracket, load, sketch }
import ./solving { solve_members }

fn stiffness(lattice: Lattice, units: [Int]) -> F64 {
  members =
    solve_members(lattice, List.filled_by(units.size, at => at), units) else panic("unsolved")
  measure(lattice, members)?.stiffness else panic("unmeasured")
}

test "a bar's stiffness is its thickness over its length, whatever the loads" {
  loads = [load(1, each(1e-200, -3.0, 1e200), 0.0), load(0, 5.0, 5.0)]
  expect stiffness(sketch([(0.0, 0.0), (2.0, 0.0)], [(0, 1)], [0], loads), [12]).is_near(3.0, 1e-9)
}

test "a bracket's stiffness is its load over its sag" {
  // The struts stretch by -4 and 5, which drops the tip by 41 / 3.
  expect stiffness(bracket(), [32, 50]).is_near(6.0 / (41.0 / 3.0), 1e-9)
}

test "a frame has settled after ten rounds with no gain and no pruning" {
  stage = Stage { stiffness: 1.0, member_count: 5 }
  var frame = Frame { members: [], history: List.filled(10, stage) }
  expect not frame.is_settled()
  frame.history.push(stage)
  expect frame.is_settled()
  frame.history.push(each(Stage { ..stage, stiffness: 1.001 }, Stage { ..stage, member_count: 4 }))
  expect not frame.is_settled()
}

test "a gain of 0.001% in ten rounds counts as none, and so does a dip" {
  (latest, is_settled) = each((0.9, true), (1.000_009_9, true), (1.000_010_1, false))
  var history = List.filled(1, Stage { stiffness: 1.0, member_count: 5 })
  history.grow_by(10, Stage { stiffness: latest, member_count: 5 })
  expect Frame { members: [], history }.is_settled() == is_settled
}
