import random
import ./helpers { thin_by_shape }
import ./lattice { Support }
import ./model { Balanceable }
import ./samples { bracket, cantilever, load, random_gappy, see_saw, sketch }

test "a square with no diagonal carries a weight, but not a push from the side" {
  corners = [(0.0, 0.0), (1.0, 0.0), (1.0, 1.0), (0.0, 1.0)]
  var square = sketch(corners, [(1, 2), (2, 3), (3, 0)], [0, 1], [load(2, 0.0, -1.0)])
  expect Skeleton(square).is_alive == [true, true, true]
  square.load_sets.push([load(3, 1.0, 0.0)])
  expect Skeleton(square) fails Loose { load_sets: [1], free_joints: [2, 3] }
}

test "loads that only stand together are one demand" {
  var lattice = see_saw()
  expect Skeleton(lattice).demands == [Demand { load_set: 0, loads: lattice.load_sets[0] }]
  lattice.load_sets[0][0].force.y = -1.001
  expect Skeleton(lattice) fails Loose { load_sets: [0], free_joints: [1, 2] }
}

test "a large load doesn't hide a tiny one that has no support" {
  var lattice = bracket()
  lattice.joints.push(lattice.joints[2] * 2.0)
  lattice.load_sets[0].push(load(3, 0.0, 1e-30))
  expect Skeleton(lattice) fails Loose { load_sets: [0], free_joints: [3] }
}

test "a line that's only bent by rounding can't carry a load across it" {
  joints = [(0.0, 0.0), (0.1, each(0.3, F64(F32(0.3)))), (0.3, 0.9)]
  line = sketch(joints, [(0, 1), (1, 2)], [0, 2], [load(1, 1.0, 0.0)])
  expect Skeleton(line) fails Loose { load_sets: [0], free_joints: [1] }
}

test "only the joints beyond a long boom's unbraced bay are free" {
  var boom = cantilever(300, 2, 1)
  boom.struts.retain(strut => (strut.from, strut.to) is not (297, 598) | (298, 597))
  expect Skeleton(boom) fails Loose { load_sets: [0], free_joints: [298, 299, 598, 599] }
}

test "refusals agree with textbook statics" (seed: u32) {
  var rng = random.new(seed)
  lattice = random_gappy(edit rng)
  is_alive = lattice.struts.map(_ => true)
  balanceable = Balanceable(lattice, is_alive)
  load_sets = List
    .filled_by(lattice.load_sets.size, set => set)
    .filter(set => not balanceable.has(lattice, lattice.load_sets[set]))
  free_joints = model.free_joints(lattice, is_alive)

  _ = Skeleton(lattice) catch loose {
    expect loose == Loose { load_sets, free_joints }
    return
  }

  expect load_sets.is_empty()
}

test "a strut that only a tiny load needs is kept" {
  loads = [load(2, 1e15, 0.0), load(2, 0.0, 1e-15)]
  var skeleton = Skeleton(Lattice { ..bracket(), load_sets: [loads] })
  thin_by_shape(edit skeleton, [1, 0])
  expect skeleton.is_alive == [true, true]
}

test "loads that balance each other keep the struts to their support" {
  squeeze = [load(1, 1.0, 0.0), load(2, -1.0, 0.0)]
  var skeleton =
    Skeleton(sketch([(0.0, 0.0), (1.0, 0.0), (2.0, 0.0)], [(0, 1), (1, 2)], [0], squeeze))
  thin_by_shape(edit skeleton, [0])
  expect skeleton.is_alive == [true, true]
}

test "a see-saw keeps the struts that balance it" {
  var skeleton = Skeleton(see_saw())
  thin_by_shape(edit skeleton, [0, 1, 2])
  expect skeleton.is_alive == [true, true, true]
}

test "a slight squeeze keeps its strut, though both its joints have large loads" {
  // The four corners of a square are pulled along two of its sides, and squeezed along a third.
  corners = [(0.0, 0.0), (1.0, 0.0), (0.0, 1.0), (1.0, 1.0)]
  pulls: List<Load> = [load(0, 0.0, -1.0), load(1, 0.0, -1.0), load(2, 0.0, 1.0), load(3, 0.0, 1.0)]
  squeeze = [load(0, 1e-12, 0.0), load(1, -1e-12, 0.0)]
  var skeleton = Skeleton(sketch(corners, [(0, 2), (1, 3), (0, 1), (2, 3)], [], pulls + squeeze))
  thin_by_shape(edit skeleton, [0, 1, 2, 3])
  expect skeleton.is_alive == [true, true, true, false]
}

test "a load is supported if at most 1e-10 of it is left over" {
  bar = sketch([(0.0, 0.0), (1.0, 0.0)], [(0, 1)], [0], [load(1, 1.0, 0.9e-10)])
  expect Skeleton(bar).is_alive == [true]
  expect Skeleton(Lattice { ..bar, load_sets: [[load(1, 1.0, 1.1e-10)]] }) fails Loose {
    load_sets: [0],
    free_joints: [1],
  }
}

test "a line that sags by a millionth carries a load, and a straighter one names its joint" {
  line =
    sketch([(-1.0, 0.0), (0.0, -1e-6), (1.0, 0.0)], [(0, 1), (1, 2)], [0, 2], [load(1, 0.0, -1.0)])
  expect Skeleton(line).is_alive == [true, true]

  var straighter = line
  straighter.joints[1].y = each(-1e-7, -1e-8, -1e-12, 0.0)
  expect Skeleton(straighter) fails Loose { load_sets: [0], free_joints: [1] }
}

test "a joint next to a lever's pivot is free, though it hardly moves" {
  joints = [(0.0, 0.0), (1e-4, 1e-4), (1.0, 0.0)]
  lever = sketch(joints, [(0, 1), (0, 2), (1, 2)], [0], [load(2, 0.0, -1.0)])
  expect Skeleton(lever) fails Loose { load_sets: [0], free_joints: [1, 2] }
}

// Loads of about 1 that are known to stand together, since they pull on the ends of a few struts.
fn pulls_on_struts(lattice: Lattice, edit rng: random.Rng) -> List<Load> {
  rng.sample(lattice.struts, min(2, lattice.struts.size)).flat_map(strut => {
    force = lattice.joints[strut.to] - lattice.joints[strut.from]
    [Load { joint: strut.to, force }, Load { joint: strut.from, force: -force }]
  })
}

test "however light a load is, struts take it to a support or to a heavier load" (seed: u32) {
  var rng = random.new(seed), lattice = random_gappy(edit rng)
  lattice.supports.retain(_ => rng.chance(0.7))
  sizes = [1.0, [1e-7, 1e-12, 1e-100][rng.below(3)], 1e-200]
  var tiers = sizes.map(_ => pulls_on_struts(lattice, edit rng))
  has_stray = rng.chance(0.5)
  if has_stray {
    tiers[1 + rng.below(2)].push(load(rng.below(lattice.joints.size), 1.0, 2.0))
  }

  lattice.load_sets = [[]]
  for at, tier in tiers {
    lattice.load_sets[0] += tier.map(one => Load { ..one, force: one.force * sizes[at] })
  }

  rng.shuffle(edit lattice.load_sets[0])
  var skeleton = Skeleton(lattice) catch _ {
    expect has_stray
    return
  }

  thin_by_shape(edit skeleton, List.filled_by(lattice.struts.size, strut => strut))
  for tier in tiers {
    expect Balanceable(lattice, skeleton.is_alive).has(lattice, tier)
    lattice.supports += tier.map(one => Support { joint: one.joint })
  }
}

test "a kinked run beside a cable doesn't stop it from pulling with 100 times its load" {
  // Joint 3 is on a second run from joint 0 to joint 1, and is out of line by the kink.
  kink = each(0.0, 1e-12, 1e-11, 1e-10, 3e-10, 1e-9, 3e-9, 1e-8, 1e-7)
  joints = [(-2.0, 0.01), (0.0, 0.0), (2.0, 0.01), (-1.0, 0.005 + kink)]
  cable = sketch(joints, [(0, 1), (1, 2), (0, 3), (3, 1)], [0, 2], [load(1, 0.0, -1.0)])
  expect Skeleton(cable).is_alive == [true, true, true, true]
}
