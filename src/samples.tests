// Lattices that several modules' tests share.
import random
import ./lattice { Lattice, Load, Strut, Support, Vector }

pub fn load(joint: Int, x: F64, y: F64) -> Load { Load { joint, force: Vector { x, y } } }

// A lattice with one set of loads.
pub fn sketch(joints: [(F64, F64)], struts: [(Int, Int)], pins: [Int], loads: [Load]) -> Lattice {
  Lattice {
    joints: joints.map(((x, y)) => Vector { x, y }),
    struts: struts.map(((from, to)) => Strut { from, to }),
    supports: pins.map(joint => Support { joint }),
    load_sets: [copy loads],
  }
}

// A 3-4-5 wall bracket. Its level strut is compressed by 8, and its sloping one is pulled by 10.
pub fn bracket() -> Lattice {
  sketch([(0.0, 0.0), (0.0, 3.0), (4.0, 0.0)], [(0, 2), (1, 2)], [0, 1], [load(2, 0.0, -6.0)])
}

// A grid that's pinned along its left side, with a weight at the middle of its right side.
pub fn cantilever(columns: Size, rows: Size, reach: Size = 2) -> Lattice {
  Lattice {
    ..Lattice.grid(columns, rows, reach),
    supports: List.filled_by(rows, row => Support { joint: row * columns }),
    load_sets: [[load(rows / 2 * columns + columns - 1, 0.0, -1.0)]],
  }
}

// A small rigid grid, which may be bent out of shape, on a pin and a roller, with loads anywhere.
pub fn random_rigid(edit rng: random.Rng) -> Lattice {
  columns = 2 + rng.below(3)
  var lattice = Lattice.grid(columns, 2 + rng.below(2), 1 + rng.below(2))
  if rng.chance(0.5) {
    for edit joint in lattice.joints {
      joint += Vector { x: F64(rng.below(4)), y: F64(rng.below(4)) } * 0.1
    }
  }

  lattice.supports = [Support { joint: 0 }, Support { joint: columns - 1, hold: :rolls_along_x }]
  joint_count = lattice.joints.size
  if rng.chance(0.3) {
    lattice.supports.push(Support { joint: rng.below(joint_count), hold: :rolls_along_y })
  }

  lattice.load_sets = List.filled_by(1 + rng.below(3), _ => List.filled_by(1 + rng.below(3), _ => {
    load(rng.below(joint_count), F64(rng.below(3) - 1), F64(rng.below(7) - 3))
  }))

  lattice
}

pub fn are_near(actual: [F64], expected: [F64], tolerance: F64 = 1e-9) -> Bool {
  actual.size == expected.size
    and every at in 0..actual.size { actual[at].is_near(expected[at], tolerance) }
}

// A small lattice that has lost some struts, and often can't carry its loads.
pub fn random_gappy(edit rng: random.Rng) -> Lattice {
  var lattice = random_rigid(edit rng)
  lattice.struts.retain(_ => rng.chance(0.7))
  lattice
}

// A triangle that's pinned at its top, with equal weights on its other corners.
pub fn see_saw() -> Lattice {
  loads = [load(1, 0.0, -1.0), load(2, 0.0, -1.0)]
  sketch([(0.0, 3.0), (-4.0, 0.0), (4.0, 0.0)], [(0, 1), (0, 2), (1, 2)], [0], loads)
}

// A grid with pins at the ends of its bottom row, and a weight on each of these joints.
pub fn span(columns: Size, rows: Size, reach: Size, loaded: [Int]) -> Lattice {
  Lattice {
    ..Lattice.grid(columns, rows, reach),
    supports: [Support { joint: 0 }, Support { joint: columns - 1 }],
    load_sets: [loaded.map(joint => load(joint, 0.0, -1.0))],
  }
}

// Turns the joints about the origin, and leaves the loads as they are.
pub fn tilted(take lattice: Lattice, degrees: F64) -> Lattice {
  turn = Vector { x: degrees.to_radians().cos(), y: degrees.to_radians().sin() }
  for edit joint in lattice.joints { joint = joint.rotate(turn) }
  lattice
}

// A weight on an upright post, which is strut 0. Strut 1 slopes, and carries nothing.
pub fn post() -> Lattice {
  sketch([(0.0, 0.0), (3.0, 0.0), (0.0, 4.0)], [(0, 2), (1, 2)], [0, 1], [load(2, 0.0, -1.0)])
}

// A cantilever of 6 by 3, with a second set that pulls on its bottom edge.
pub fn pulled_cantilever() -> Lattice {
  var lattice = cantilever(6, 3)
  lattice.load_sets.push([load(3, 1.0, 0.5)])
  lattice
}

// The post, with a joint beside its top that's held by struts 2 and 3.
pub fn post_with_ledge() -> Lattice {
  var lattice = post()
  lattice.joints.push(Vector { x: 3.0, y: 4.0 })
  lattice.struts += [Strut { from: 2, to: 3 }, Strut { from: 1, to: 3 }]
  lattice
}

// A weight on two cables at right angles, and on strut 2, which goes straight up. For each unit of
// force, the cables do 2 units of work, and strut 2 does `length`.
pub fn shortcut(length: F64) -> Lattice {
  joints = [(0.0, 0.0), (-1.0, 1.0), (1.0, 1.0), (0.0, length)]
  sketch(joints, [(0, 1), (0, 2), (0, 3)], [1, 2, 3], [load(0, 0.0, -1.0)])
}
