import ./samples { bracket, load }

expect bracket().first_flaw() is none
expect bracket().length(1) == 5.0
expect bracket().direction(1) == Vector { x: 0.8, y: -0.6 }

test "a joint that doesn't exist is found wherever it's named" {
  joint = each(-1, 3, Int.max_value())
  var lattice = bracket()
  lattice.load_sets.push([load(joint, 1.0, 0.0)])
  expect lattice.first_flaw() == :load_joint_missing(1, 0)
  lattice.supports.push(Support { joint })
  expect lattice.first_flaw() == :support_joint_missing(2)
  lattice.struts.push(each(Strut { from: 0, to: joint }, Strut { from: joint, to: 0 }))
  expect lattice.first_flaw() == :strut_joint_missing(2)
}

test "a number that isn't finite is a flaw" {
  number = each(F64.nan(), F64.infinity())
  var lattice = bracket()
  lattice.load_sets[0].push(load(2, 0.0, number))
  expect lattice.first_flaw() == :load_not_finite(0, 1)
  lattice.joints[1].x = number
  expect lattice.first_flaw() == :joint_not_finite(1)
}

test "a strut needs a length" {
  var lattice = bracket()
  lattice.joints.push(lattice.joints[2])
  lattice.struts.push(Strut { from: 2, to: each(2, 3) })
  expect lattice.first_flaw() == :strut_without_length(2)
}

test "a grid joins each pair within reach once, and never through a joint" {
  expect [0, 1, 2, 9].map(reach => Lattice.grid(3, 3, reach).struts.size) == [0, 20, 28, 28]
  expect Lattice.grid(4, 3).joints[6] == Vector { x: 2.0, y: 1.0 }
  expect Lattice.grid(each(0..4), each(0..4)).first_flaw() is none
}
