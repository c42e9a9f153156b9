import random
import ./lattice { Strut, Support, Vector }
import ./model { Balanceable }
import ./samples { bracket, cantilever, load, random_gappy, random_rigid, see_saw, sketch }

test "a square with no diagonal carries a weight, but not a push from the side" {
  corners = [(0.0, 0.0), (1.0, 0.0), (1.0, 1.0), (0.0, 1.0)]
  var square = sketch(corners, [(1, 2), (2, 3), (3, 0)], [0, 1], [load(2, 0.0, -1.0)])
  expect Skeleton(square).is_alive == [true, true, true]
  square.load_sets.push([load(3, 1.0, 0.0)])
  expect Skeleton(square) fails Loose { load_sets: [1], free_joints: [2, 3] }
}

test "loads that only stand together are one demand" {
  var lattice = see_saw()
  expect Skeleton(lattice).demands == [Demand { load_set: 0, loads: lattice.load_sets[0] }]
  lattice.load_sets[0][0].force.y = -1.001
  expect Skeleton(lattice) fails Loose { load_sets: [0], free_joints: [1, 2] }
}

test "a large load doesn't hide a tiny one that has no support" {
  var lattice = bracket()
  lattice.joints.push(lattice.joints[2] * 2.0)
  lattice.load_sets[0].push(load(3, 0.0, 1e-30))
  expect Skeleton(lattice) fails Loose { load_sets: [0], free_joints: [3] }
}

test "a line that's only bent by rounding can't carry a load across it" {
  joints = [(0.0, 0.0), (0.1, each(0.3, F64(F32(0.3)))), (0.3, 0.9)]
  line = sketch(joints, [(0, 1), (1, 2)], [0, 2], [load(1, 1.0, 0.0)])
  expect Skeleton(line) fails Loose { load_sets: [0], free_joints: [1] }
}

test "only the joints beyond a long boom's unbraced bay are free" {
  var boom = cantilever(300, 2, 1)
  boom.struts.retain(strut => (strut.from, strut.to) is not (297, 598) | (298, 597))
  expect Skeleton(boom) fails Loose { load_sets: [0], free_joints: [298, 299, 598, 599] }
}

test "refusals agree with textbook statics" (seed: u32) {
  var rng = random.new(seed)
  lattice = random_gappy(edit rng)
  is_alive = lattice.struts.map(_ => true)
  balanceable = Balanceable(lattice, is_alive)
  load_sets = List
    .filled_by(lattice.load_sets.size, set => set)
    .filter(set => not balanceable.has(lattice, lattice.load_sets[set]))
  free_joints = model.free_joints(lattice, is_alive)

  _ = Skeleton(lattice) catch loose {
    expect loose == Loose { load_sets, free_joints }
    return
  }

  expect load_sets.is_empty()
}

test "a strut that only a tiny load needs is kept" {
  loads = [load(2, 1e15, 0.0), load(2, 0.0, 1e-15)]
  var skeleton = Skeleton(Lattice { ..bracket(), load_sets: [loads] })
  skeleton.prune([1, 0], _ => true)
  expect skeleton.is_alive == [true, true]
}

test "loads that balance each other aren't cut off from their support" {
  squeeze = [load(1, 1.0, 0.0), load(2, -1.0, 0.0)]
  var skeleton =
    Skeleton(sketch([(0.0, 0.0), (1.0, 0.0), (2.0, 0.0)], [(0, 1), (1, 2)], [0], squeeze))
  skeleton.prune([0], _ => true)
  expect skeleton.is_alive == [true, true]
}

test "a see-saw keeps the struts that balance it" {
  var skeleton = Skeleton(see_saw())
  skeleton.prune([0, 1, 2], _ => true)
  expect skeleton.is_alive == [true, true, true]
}

test "a slight squeeze keeps its strut, though both its joints have large loads" {
  // The four corners of a square are pulled along two of its sides, and squeezed along a third.
  corners = [(0.0, 0.0), (1.0, 0.0), (0.0, 1.0), (1.0, 1.0)]
  pulls: List<Load> = [load(0, 0.0, -1.0), load(1, 0.0, -1.0), load(2, 0.0, 1.0), load(3, 0.0, 1.0)]
  squeeze = [load(0, 1e-12, 0.0), load(1, -1e-12, 0.0)]
  var skeleton = Skeleton(sketch(corners, [(0, 2), (1, 3), (0, 1), (2, 3)], [], pulls + squeeze))
  skeleton.prune([0, 1, 2, 3], _ => true)
  expect skeleton.is_alive == [true, true, true, false]
}

test "pruning agrees with trying one strut at a time by textbook statics" (seed: u32) {
  var rng = random.new(seed)
  lattice = random_rigid(edit rng)
  var faded = List.filled_by(lattice.struts.size, strut => strut).filter(_ => rng.chance(0.8))
  rng.shuffle(edit faded)
  var is_alive = lattice.struts.map(_ => true)
  for strut in faded {
    is_alive[strut] = false
    balanceable = Balanceable(lattice, is_alive)
    is_alive[strut] =
      lattice.load_sets.any(set => set.any(one => not balanceable.has(lattice, [one])))
  }

  var skeleton = Skeleton(lattice)
  skeleton.prune(faded[..faded.size / 2], _ => true)
  skeleton.prune(faded, _ => true)
  expect skeleton.is_alive == is_alive
}

test "a strut is kept if the caller rejects the frame without it" {
  var lattice = bracket()
  lattice.struts += bracket().struts
  var skeleton = Skeleton(lattice)
  skeleton.prune([0, 1], is_alive => is_alive[0])
  expect skeleton.is_alive == [true, false, true, true]
}

test "a load is supported if at most 1e-10 of it is left over" {
  bar = sketch([(0.0, 0.0), (1.0, 0.0)], [(0, 1)], [0], [load(1, 1.0, 0.9e-10)])
  expect Skeleton(bar).is_alive == [true]
  expect Skeleton(Lattice { ..bar, load_sets: [[load(1, 1.0, 1.1e-10)]] }) fails Loose {
    load_sets: [0],
    free_joints: [1],
  }
}

test "a line that sags by a millionth carries a load, and a straighter one names its joint" {
  line =
    sketch([(-1.0, 0.0), (0.0, -1e-6), (1.0, 0.0)], [(0, 1), (1, 2)], [0, 2], [load(1, 0.0, -1.0)])
  expect Skeleton(line).is_alive == [true, true]

  var straighter = line
  straighter.joints[1].y = each(-1e-7, -1e-8, -1e-12, 0.0)
  expect Skeleton(straighter) fails Loose { load_sets: [0], free_joints: [1] }
}

test "a joint next to a lever's pivot is free, though it hardly moves" {
  joints = [(0.0, 0.0), (1e-4, 1e-4), (1.0, 0.0)]
  lever = sketch(joints, [(0, 1), (0, 2), (1, 2)], [0], [load(2, 0.0, -1.0)])
  expect Skeleton(lever) fails Loose { load_sets: [0], free_joints: [1, 2] }
}

// Loads of about 1 that are known to stand together, since they pull on the ends of a few struts.
fn pulls_on_struts(lattice: Lattice, edit rng: random.Rng) -> List<Load> {
  rng.sample(lattice.struts, min(2, lattice.struts.size)).flat_map(strut => {
    force = lattice.joints[strut.to] - lattice.joints[strut.from]
    [Load { joint: strut.to, force }, Load { joint: strut.from, force: -force }]
  })
}

test "however light a load is, struts take it to a support or to a heavier load" (seed: u32) {
  var rng = random.new(seed), lattice = random_gappy(edit rng)
  lattice.supports.retain(_ => rng.chance(0.7))
  sizes = [1.0, [1e-7, 1e-12, 1e-100][rng.below(3)], 1e-200]
  var tiers = sizes.map(_ => pulls_on_struts(lattice, edit rng))
  has_stray = rng.chance(0.5)
  if has_stray {
    tiers[1 + rng.below(2)].push(load(rng.below(lattice.joints.size), 1.0, 2.0))
  }

  lattice.load_sets = [[]]
  for at, tier in tiers {
    lattice.load_sets[0] += tier.map(one => Load { ..one, force: one.force * sizes[at] })
  }

  rng.shuffle(edit lattice.load_sets[0])
  var skeleton = Skeleton(lattice) catch _ {
    expect has_stray
    return
  }

  skeleton.prune(List.filled_by(lattice.struts.size, strut => strut), _ => true)
  for tier in tiers {
    expect Balanceable(lattice, skeleton.is_alive).has(lattice, tier)
    lattice.supports += tier.map(one => Support { joint: one.joint })
  }
}

test "a braced joint goes once all its struts have faded, and single struts wait for that" {
  var lattice = bracket()
  lattice.joints.push(Vector { x: 4.0, y: 3.0 })
  lattice.struts += [Strut { from: 1, to: 3 }, Strut { from: 2, to: 3 }, lattice.struts[0]]
  var skeleton = Skeleton(lattice)
  skeleton.brace()
  skeleton.prune([2], _ => true)
  expect skeleton.is_alive == [true, true, true, true, true]
  skeleton.prune([4, 2, 3], _ => true)
  expect skeleton.is_alive == [true, true, false, false, true]
  skeleton.prune([4], _ => true)
  expect skeleton.is_alive == [true, true, false, false, false]
}

test "of two idle joints that could brace a post, the nearer is kept" {
  (left, right, is_left_kept) = each((-1.0, 2.0, true), (-2.0, 1.0, false))
  joints = [(0.0, 0.0), (0.0, 2.0), (left, 2.0), (right, 2.0), (-3.0, 0.0), (3.0, 0.0)]
  struts = [(0, 1), (2, 1), (2, 0), (2, 4), (3, 1), (3, 0), (3, 5)]
  var skeleton = Skeleton(sketch(joints, struts, [0, 4, 5], [load(1, 0.0, -1.0)]))
  skeleton.brace()
  skeleton.prune([1, 2, 3, 4, 5, 6], _ => true)
  expect skeleton.is_alive[1..] == List.filled(3, is_left_kept) + List.filled(3, not is_left_kept)
}

test "a braced skeleton stays rigid, and keeps no faded strut or joint that could go" (seed: u32) {
  var rng = random.new(seed)
  lattice = random_rigid(edit rng)
  var faded = List.filled_by(lattice.struts.size, strut => strut).filter(_ => rng.chance(0.9))
  rng.shuffle(edit faded)
  var skeleton = Skeleton(lattice)
  skeleton.brace()
  loop {
    was_alive = skeleton.is_alive
    skeleton.prune(faded, _ => true)
    expect model.stands_braced(lattice, skeleton.is_alive)
    if skeleton.is_alive == was_alive { break }
  }

  expect model.spare_parts(lattice, skeleton.is_alive, faded) == []
}

test "a kinked run beside a cable doesn't stop it from pulling with 100 times its load" {
  // Joint 3 is on a second run from joint 0 to joint 1, and is out of line by the kink.
  kink = each(0.0, 1e-12, 1e-11, 1e-10, 3e-10, 1e-9, 3e-9, 1e-8, 1e-7)
  joints = [(-2.0, 0.01), (0.0, 0.0), (2.0, 0.01), (-1.0, 0.005 + kink)]
  cable = sketch(joints, [(0, 1), (1, 2), (0, 3), (3, 1)], [0, 2], [load(1, 0.0, -1.0)])
  expect Skeleton(cable).is_alive == [true, true, true, true]
}
