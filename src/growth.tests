import ./frame { Stage }
import ./samples { load, shortcut, sketch }

// Makes a frame that has lost no struts as thick as a test needs it.
fn Growth.set_units(edit self, units: [Int]) {
  struts = List.filled_by(units.size, strut => strut)
  @frame.members = solve_members(@skeleton.lattice, struts, units) else panic("unsolved")
}

fn growth_with(lattice: Lattice, units: [Int], fade_below: Fraction) -> Growth {
  var growth = Growth(lattice, units.sum(), fade_below)
  growth.set_units(units)
  growth
}

fn Growth.struts_after_step(edit self) -> List<Int> {
  @step()
  @frame.members.map(member => member.strut)
}

test "of two faded struts that a breeze could use, the busier is kept" {
  // The shorter of the two level struts takes more of the breeze.
  (left, right, busier) = each((-1.0, 1.5, 1), (-1.5, 1.0, 2))
  joints = [(0.0, 0.0), (0.0, 1.0), (left, 0.0), (right, 0.0)]
  loads = [load(0, 0.0, -1.0), load(0, 1e-3, 0.0)]
  var growth = Growth(sketch(joints, [(0, 1), (0, 2), (0, 3)], [1, 2, 3], loads), 1_000_000)
  expect growth.struts_after_step() == [0, busier]
}

test "a faded strut is kept if its detour adds more than twice its own work" {
  (length, is_kept) = each((0.66, true), (0.667, false))
  var growth = growth_with(shortcut(length), [1000, 1000, 5], 0.1)
  expect growth.struts_after_step().has(2) == is_kept
}

test "a detour may also add 0.01% of the frame's work" {
  // At 588 units, the strut takes 1.176e-4 of the weight, and 1.7 times that is 0.01% of 2.
  (units, is_kept) = each((600, true), (580, false))
  var growth = growth_with(shortcut(0.1), [1_000_000_000, 1_000_000_000, units], 0.1)
  expect growth.struts_after_step().has(2) == is_kept
}

test "a kept strut is tried again once its effort has halved, and no sooner" {
  var growth = growth_with(shortcut(0.1), [1_000_000_000, 1_000_000_000, 1000], 0.1)
  expect growth.struts_after_step() == [0, 1, 2]

  // Either of these would be pruned if it were tried.
  (units, is_kept) = each((505, true), (495, false))
  growth.set_units([1_000_000_000, 1_000_000_000, units])
  expect growth.struts_after_step().has(2) == is_kept
}

test "a strut that earns less than one unit has faded, however low fade_below is" {
  (length, is_kept) = each((0.99, true), (1.01, false))
  joints = [(0.0, 0.0), (0.0, 1.0), (0.0, length)]
  bars = sketch(joints, [(0, 1), (0, 2)], [1, 2], [load(0, 0.0, -1.0)])
  var growth = growth_with(bars, [999, 1], 0.0)
  expect growth.struts_after_step().has(1) == is_kept
}

test "a strut that works hard hasn't faded just because it's too short to earn a unit" {
  // Two short struts share the load, and then four long ones do.
  joints = [(0.0, 0.0), (0.001, 0.0), (1.0, 0.0)]
  struts = [(0, 1), (0, 1), (1, 2), (1, 2), (1, 2), (1, 2)]
  var growth = Growth(sketch(joints, struts, [0], [load(2, 1.0, 0.0)]), 102)
  expect growth.struts_after_step() == [0, 1, 2, 3, 4, 5]
}

// Strut 2 is a long twin of strut 0. Its least share keeps it well above 2% of the average effort.
fn braced_twins() -> Growth {
  joints = [(0.0, 0.0), (0.0, 1.0), (1.0, 0.0), (0.0, 2.0)]
  lattice = sketch(joints, [(0, 1), (0, 2), (0, 3)], [1, 2, 3], [load(0, 0.0, -1.0)])
  Growth(lattice, 1_000_000, bracing: 0.2)
}

test "a member that doesn't earn its least share fades in the tenth round, and no sooner" {
  var growth = braced_twins()
  for _ in 0..9 { expect growth.struts_after_step() == [0, 1, 2] }
  expect growth.struts_after_step() == [0, 1]
}

test "it fades in any tenth round, however lately something was pruned" {
  var growth = braced_twins()
  for _ in 0..5 { growth.step() }
  earlier = Stage { stiffness: 1.0, member_count: 4 }
  growth.frame.history = List.filled(each(3, 13, 43), earlier) + growth.frame.history
  expect growth.struts_after_step() == [0, 1, 2]
  expect growth.struts_after_step() == [0, 1]
}

test "a clear-out keeps a faded strut if its detour adds more than half its own work" {
  (length, is_kept) = each((1.32, true), (1.34, false))
  var growth = Growth(shortcut(length), 2020, 0.1, bracing: 0.0)
  growth.set_units([1000, 1000, 20])
  growth.frame.history = List.filled(10, growth.frame.history[0])
  expect growth.struts_after_step().has(2) == is_kept
}
