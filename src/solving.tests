import random
import ./model
import ./samples { are_near, bracket, cantilever, load, random_rigid, sketch }

fn solved(lattice: Lattice, units: [Int]) -> List<F64> {
  tensions_under(Springs.of_material(lattice, units), lattice.net_forces(lattice.load_sets[0]))
}

test "a bracket's forces are set by its shape, whatever it's made of" {
  expect are_near(solved(bracket(), [each(1, 1_000_000_000), 7]), [-8.0, 10.0])
}

test "struts in a line share a load by their stiffness, though their joint is loose sideways" {
  line = sketch([(0.0, 0.0), (0.3, 0.4), (0.9, 1.2)], [(0, 1), (1, 2)], [0, 2], [load(1, 3.0, 4.0)])
  expect are_near(solved(line, [1, 1]), [4.0, -1.0])
  expect are_near(solved(line, [1, 4]), [2.5, -2.5])
  expect are_near(solved(line, [0, 4]), [0.0, -5.0])
}

test "a load on a pin strains nothing" {
  expect solved(Lattice { ..bracket(), load_sets: [[load(0, 1.0, 2.0)]] }, [1, 1]) == [0.0, 0.0]
}

test "a boom a thousand times as long as it's deep has the right moment at the wall" {
  boom = cantilever(1001, 2, 1)
  tensions = solved(boom, boom.struts.map(_ => 1))
  var pull = 0.0
  for at, strut in boom.struts {
    if strut.from == 0 { pull += tensions[at] * boom.direction(at).x }
  }

  expect pull.is_near(-1000.0, 1e-6)
}

test "tensions agree with the textbook method" (seed: u32) {
  var rng = random.new(seed)
  lattice = random_rigid(edit rng)
  units = lattice.struts.map(_ => 1 + rng.below(1000))
  expect are_near(solved(lattice, units), model.tensions(lattice, units, lattice.load_sets[0]))
}

test "thin struts carry a load across a slight kink, though thick ones end at its joint" {
  // The thick strut runs along the line, and the thin ones are 1e-6 out of it.
  joints = [(-1.0, 1e-6), (0.0, 0.0), (1.0, 1e-6), (2.0, 0.0)]
  line = sketch(joints, [(0, 1), (1, 2), (1, 3)], [0, 2, 3], [load(1, 0.0, -1.0)])
  expect are_near(solved(line, [1, 1, each(1, 1_000_000, 4_000_000_000)]), [5e5, 5e5, 0.0], 0.01)
}

test "a member has a tension for each load set" {
  var lattice = bracket()
  lattice.load_sets.push([load(2, 6.0, 0.0)])
  [sloping, level] = (solve_members(lattice, [1, 0], [50, 32]) else []) else panic("unsolved")
  expect (sloping.from, sloping.to, sloping.thickness()) == (1, 2, 10.0)
  expect are_near(sloping.tensions, [10.0, 0.0]) and are_near(level.tensions, [-8.0, 6.0])
  expect level.effort().is_near(10.0, 1e-9)
}

test "a load that the struts can't balance has no answer" {
  expect solve_members(bracket(), [1], [1]) is none
}

test "an answer may leave a millionth of the largest load unbalanced, and no more" {
  (across, has_answer) = each((0.99e-6, true), (1.01e-6, false))
  size = each(1e-200, 1.0, 1e200)

  // Neither a larger set nor a load that the pin takes makes the limit any looser.
  var bar = sketch([(0.0, 0.0), (1.0, 0.0)], [(0, 1)], [0], [load(1, 1e9 * size, 0.0)])
  bar.load_sets.push([load(0, 1e9 * size, 0.0), load(1, size, 0.0), load(1, 0.0, across * size)])
  expect (solve_members(bar, [0], [1]) is not none) == has_answer
}
