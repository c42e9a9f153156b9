import ./samples { are_near, bracket, load, sketch }

test "a member has a tension for each load set" {
  var lattice = bracket()
  lattice.load_sets.push([load(2, 6.0, 0.0)])
  [sloping, level] = (solve_members(lattice, [1, 0], [50, 32]) else []) else panic("unsolved")
  expect (sloping.from, sloping.to, sloping.thickness()) == (1, 2, 10.0)
  expect are_near(sloping.tensions, [10.0, 0.0]) and are_near(level.tensions, [-8.0, 6.0])
  expect level.effort().is_near(10.0, 1e-9)
}

test "a load that the struts can't balance has no answer" {
  expect solve_members(bracket(), [1], [1]) is none
}

test "an answer may leave a millionth of the largest load unbalanced, and no more" {
  (across, has_answer) = each((0.99e-6, true), (1.01e-6, false))
  size = each(1e-200, 1.0, 1e200)

  // Neither a larger set nor a load that the pin takes makes the limit any looser.
  var bar = sketch([(0.0, 0.0), (1.0, 0.0)], [(0, 1)], [0], [load(1, 1e9 * size, 0.0)])
  bar.load_sets.push([load(0, 1e9 * size, 0.0), load(1, size, 0.0), load(1, 0.0, across * size)])
  expect (solve_members(bar, [0], [1]) is not none) == has_answer
}
