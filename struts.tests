import random
import ./src/helpers { check_by_textbook, last_stiffness, presence, settle, shares, units_of }
import ./src/model { Balanceable }
import ./src/samples {
  are_near, bracket, cantilever, load, pulled_cantilever, random_gappy, random_rigid, see_saw,
  sketch,
}

test "material goes to each strut by its force times its length" {
  frame = grow(bracket(), 1000)
  expect shares(frame) == [(0, 390), (1, 610)]  // That's 8 × 4 to 10 × 5.
  expect are_near(frame.members.map(member => member.tensions[0]), [-8.0, 10.0])
  expect frame.is_settled() and last_stiffness(frame) > frame.history[0].stiffness
}

fn three_cables() -> Lattice {
  joints = [(-1.0, 1.0), (0.0, 1.0), (1.0, 1.0), (0.0, 0.0)]
  sketch(joints, [(0, 3), (1, 3), (2, 3), (0, 1)], [0, 1, 2], [load(3, 0.0, -1.0)])
}

test "a weight ends up on the one cable that's straight above it" {
  budget = each(4, 5, 1000, Int.max_value())
  expect shares(grow(three_cables(), budget)) == [(1, budget)]
}

test "a faded cable is kept for the faintest breeze, in the weight's set or its own" {
  var lattice = three_cables()
  lattice.load_sets.push([])
  lattice.load_sets[each(0, 1)].push(load(3, each(1e-6, 1e-300), 0.0))
  expect grow(lattice, 1000).members.map(member => member.units).sorted() == [1, 999]
}

test "a short cantilever becomes the known best frame, two bars at right angles" {
  frame = grow(cantilever(4, 7), 600_000)
  expect frame.members.size == 6
  expect last_stiffness(frame).is_near(600_000.0 / 36.0, 0.01)
}

test "a see-saw grows, though it could tip" {
  expect shares(grow(see_saw(), 100)).map(share => share.0) == [0, 1, 2]
}

test "a heavy see-saw doesn't hide the struts that a very light one needs" {
  var lattice = see_saw()
  for weight in [each(1e-3, 1e-7, 1e-12, 1e-100), 1e-200] {
    pivot = lattice.joints.size
    lattice.joints += see_saw().joints
    lattice.struts += see_saw().struts
      .map(strut => Strut { from: pivot + strut.from, to: pivot + strut.to })
    lattice.supports.push(Support { joint: pivot })
    lattice.load_sets[0] += [load(pivot + 1, 0.0, -weight), load(pivot + 2, 0.0, -weight)]
  }

  expect grow(lattice, 1000).members.size == 9
}

test "a heavy see-saw doesn't hide a very light load that hangs in the air" {
  var lattice = see_saw()
  lattice.joints.push(Vector { x: 9.0, y: 9.0 })
  lattice.load_sets[0].push(load(3, 0.0, each(-1e-11, -1e-200)))
  expect grow(lattice, 100) fails :loose(Loose { load_sets: [0], free_joints: [1, 2, 3] })
}

test "a very light see-saw keeps its struts when a heavy one has an even lighter load" {
  var lattice = see_saw()
  lattice.joints += see_saw().joints
  lattice.struts += see_saw().struts.map(strut => Strut { from: 3 + strut.from, to: 3 + strut.to })
  lattice.supports.push(Support { joint: 3 })
  lattice.load_sets[0] += [load(4, 0.0, -1e-11), load(5, 0.0, -1e-11), load(1, 0.0, -1e-12)]
  expect grow(lattice, 100).members.size == 6
}

test "a see-saw that's trimmed by a tiny weight isn't called loose" {
  var lattice = see_saw()
  lattice.load_sets[0] = [load(1, 0.0, -1.0), load(2, 0.0, -1.0 + 1e-8), load(2, 0.0, -1e-8)]
  expect grow(lattice, 100).members.size == 3
}

test "a loose lattice is refused with its free joints, whatever the budget" {
  var lattice = bracket()
  lattice.supports[1].hold = :rolls_along_x
  expect grow(lattice, each(0, 100)) fails :loose(Loose { load_sets: [0], free_joints: [1, 2] })
}

test "other refusals say what's wrong" {
  expect grow(bracket(), each(Int.min_value(), 0, 1)) fails :budget_too_small(2)
  expect grow(Lattice { ..bracket(), joints: [] }, 9) fails :flawed(:strut_joint_missing(0))
  expect grow(Lattice.grid(each(0, 3), 3), 99) fails :nothing_to_carry
  idle: List<Load> = [load(0, 1.0, 1.0), load(2, 1.0, 0.0), load(2, -1.0, 0.0)]
  expect grow(Lattice { ..bracket(), load_sets: [idle] }, 9) fails :nothing_to_carry
}

test "each refusal prints as a sentence, with its numbers in their places" {
  cases: List<(Refusal, Text)> = [
    (
      :loose(Loose { load_sets: [0, 2], free_joints: [5] }),
      "load sets [0, 2] can't be carried, and joints [5] move freely",
    ),
    (:nothing_to_carry, "no load strains any strut, so there's nothing to grow toward"),
    (:budget_too_small(7), "the budget has to be at least 7, a unit for each strut"),
    (:beyond_precision, "the lengths or loads are too extreme to solve accurately"),
    (:not_rigid([2, 3]), "the lattice can't be braced, since joints [2, 3] move freely"),
    (:not_a_member(-1), "strut -1 can't be cut, since it isn't a member of the frame"),
    (
      :needed_by_loads(4, Loose { load_sets: [1], free_joints: [2, 3] }),
      "strut 4 can't be cut, since without it load sets [1] can't be carried, and joints [2, 3] move freely",
    ),
    (
      :needed_as_brace(4, [2, 3]),
      "strut 4 can't be cut from a braced frame, since without it joints [2, 3] move freely",
    ),
    (:flawed(:joint_not_finite(1)), "joint 1 isn't at a finite position"),
    (:flawed(:strut_joint_missing(2)), "strut 2 ends at a joint that doesn't exist"),
    (:flawed(:strut_without_length(3)), "strut 3 has both ends in the same place"),
    (:flawed(:support_joint_missing(4)), "support 4 is at a joint that doesn't exist"),
    (:flawed(:load_joint_missing(5, 6)), "load 6 of set 5 is at a joint that doesn't exist"),
    (:flawed(:load_not_finite(7, 8)), "load 8 of set 7 isn't finite"),
  ]

  for (refusal, sentence) in cases { expect "{refusal}" == sentence }
}

test "the units of length and force don't change the frame" {
  var lattice = bracket()
  scale = each(1e-100, 1e100)
  for edit joint in lattice.joints { joint *= scale }
  lattice.load_sets[0][0].force *= each(1e-150, 1e150)
  expect shares(grow(lattice, 1000)) == [(0, 390), (1, 610)]
}

test "sizes that floats can't work with are refused" {
  far = each(1e-300, 1e300, 1.7e308)
  bar = sketch([(-far, 0.0), (far, 0.0)], [(0, 1)], [0], [load(1, 1.0, 0.0)])
  expect grow(bar, 10) fails :beyond_precision
}

test "a load so small that its tensions would round badly is refused" {
  var lattice = bracket()
  lattice.load_sets.push([load(2, 0.0, each(5e-324, 1e-320))])
  expect grow(lattice, 1000) fails :beyond_precision
}

test "loads that all but cancel on a joint don't change a bar's stiffness" {
  pulls = each([0.3, -0.1, -0.2], [0.1, 0.7, -0.8], [0.1, 0.2, -0.3], [1e15, 1.0, -1e15])
  bar = sketch([(0.0, 0.0), (2.0, 0.0)], [(0, 1)], [0], pulls.map(pull => load(1, pull, 0.0)))
  frame = grow(bar, 12)
  expect last_stiffness(frame).is_near(3.0, 1e-9)
  expect (frame.members[0].tensions[0] / (pulls[0] + pulls[1] + pulls[2])).is_near(1.0, 1e-9)
}

test "only the total on each joint matters, however it's split into loads" (seed: u32) {
  var rng = random.new(seed)
  whole = random_rigid(edit rng)
  var split = copy whole
  for edit loads in split.load_sets {
    // These are whole numbers, so they cancel exactly.
    extra = F64(rng.between(1, 10.pow(15)))
    joint = rng.below(whole.joints.size)
    loads += [load(joint, extra, extra), load(joint, -extra, -extra)]
    rng.shuffle(edit loads)
  }

  expected = Growth(whole, 1000).frame catch :nothing_to_carry {
    expect Growth(split, 1000) fails :nothing_to_carry
    return
  }

  frame = Growth(split, 1000).frame
  expect (last_stiffness(frame) / last_stiffness(expected)).is_near(1.0, 1e-9)
  for at, member in frame.members {
    expect are_near(member.tensions, expected.members[at].tensions)
  }
}

test "growth that's cut short says that it hasn't settled" {
  max_rounds = each(0, 3)
  frame = grow(cantilever(4, 3), 10_000, max_rounds: max_rounds)
  expect frame.history.size == max_rounds + 1 and not frame.is_settled()
}

test "growing in one call is the same as stepping until the frame first settles" {
  (lattice, fade_below) = (cantilever(6, 3), each(0.0, 0.02, 0.5))
  var growth = Growth(lattice, 100_000, fade_below)
  settle(edit growth)
  expect grow(lattice, 100_000, fade_below) == growth.frame
}

test "a strut fades below 2% of the average effort, unless it's told otherwise" {
  // Two bars hang side by side, and the long one takes this fraction of their average force.
  (fraction, by_default) = each((0.0199, 1), (0.0201, 2))
  joints = [(0.0, 0.0), (0.0, 1.0), (0.0, 2.0 / fraction - 1.0)]
  bars = sketch(joints, [(0, 1), (0, 2)], [1, 2], [load(0, 0.0, -1.0)])
  expect grow(bars, 1_000_000, max_rounds: 1).members.size == by_default
  expect grow(bars, 1_000_000, 0.0198, 1).members.size == 2
  expect grow(bars, 1_000_000, 0.0202, 1).members.size == 1

  var growth = Growth(bars, 1_000_000)
  growth.step()
  expect growth.frame.members.size == by_default
}

test "an unbraced cantilever with two load sets grows these very units" {
  (tight, ample) = (grow(pulled_cantilever(), 100), grow(pulled_cantilever(), 100_000))
  expect (tight.history.size, ample.history.size) == (14, 83)
  expect tight.members.map(member => member.units) == [10, 3, 10, 10, 14, 9, 6, 9, 8, 7, 7, 7]
  expect ample.members.map(member => member.units)
    == [8689, 10713, 8689, 8689, 5592, 832, 10551, 12887, 3855, 832, 10551, 6040, 6040, 6040]
}

test "growth starts with every strut equally thick" {
  expect shares(Growth(bracket(), 901).frame) == [(0, 400), (1, 501)]
}

test "any numbers at all give a refusal or a finite frame" (
  tip: Vector,
  wall: Vector,
  force: Vector,
  budget: Int,
  fade_below: Fraction,
) {
  var lattice = three_cables()
  (lattice.joints[3], lattice.joints[0], lattice.load_sets[0][0].force) = (tip, wall, force)
  frame = grow(lattice, budget, fade_below) catch _ { return }
  expect frame.members.all(member => member.effort().is_finite())
  expect frame.history.all(stage => 0.0 < stage.stiffness < F64.infinity())
}

fn odd_number(edit rng: random.Rng) -> F64 {
  edges = [0.0, 5e-324, 1e-320, 1e-308, 1e-160, 1e160, F64.max_value(), F64.infinity(), F64.nan()]
  size = if rng.chance(0.5) { edges[rng.below(edges.size)] } else { 10.0.powi(rng.below(31) - 15) }
  if rng.chance(0.5) { size } else { -size }
}

fn make_odd(edit lattice: Lattice, edit rng: random.Rng) {
  (number, joint) = (odd_number(edit rng), rng.below(lattice.joints.size + 2) - 1)
  edit loads = lattice.load_sets[rng.below(lattice.load_sets.size)]
  match rng.below(8) {
    0 => lattice.joints[rng.below(lattice.joints.size)].x = number
    1 => for edit each_joint in lattice.joints { each_joint.y *= number }
    2 => for edit each_joint in lattice.joints { each_joint *= number }
    3 => for edit one in loads { one.force *= number }
    4 => loads.push(load(joint, number, odd_number(edit rng)))
    5 => lattice.struts.push(Strut { from: joint, to: rng.below(lattice.joints.size) })
    6 => lattice.supports.push(Support { joint, hold: Hold.all[rng.below(3)] })
    else => lattice.joints.push(Vector { x: number, y: number })
  }
}

test "a lattice with odd numbers anywhere is refused, or grows a frame that balances" (seed: u32) {
  var rng = random.new(seed), frame_count = 0
  is_braced = each(false, true)
  for _ in 0..30 {
    var lattice = random_rigid(edit rng)
    for _ in 0..=rng.below(2) { make_odd(edit lattice, edit rng) }
    budget = [lattice.struts.size, 1000, Int.max_value()][rng.below(3)]
    bracing: Fraction? = if is_braced { [0.0, rng.float(), 1.0][rng.below(3)] } else { none }
    frame = grow(lattice, budget, rng.float(), 3, bracing) catch _ { continue }
    frame_count += 1
    expect frame.members.all(member => member.effort().is_finite() and member.length.is_finite())
    expect frame.history.all(stage => 0.0 < stage.stiffness < F64.infinity())
    for set, loads in lattice.load_sets {
      tensions = frame.members.map(member => (member.strut, member.tensions[set]))
      expect model.imbalance(lattice, loads, tensions) <= 1e-6
    }
  }

  expect frame_count > 0
}

test "repeated supports add up, and an unused joint is ignored" {
  var lattice = bracket()
  lattice.supports[1].hold = :rolls_along_x
  lattice.supports += [Support { joint: 1, hold: :rolls_along_y }, Support { joint: 0 }]
  lattice.joints.push(Vector { x: 2.0, y: 0.0 })
  expect shares(grow(lattice, 1000)) == [(0, 390), (1, 610)]
}

test "every round spends the budget, supports the loads and agrees with the textbook" (seed: u32) {
  check_rounds(seed)
}

test "a frame that's very nearly loose agrees with the textbook too" {
  check_rounds(each(826_787_048, 768_973_383))
}

fn check_rounds(seed: u32) {
  var rng = random.new(seed)
  lattice = random_gappy(edit rng)
  budget = lattice.struts.size + rng.below([1, 50, 10_000][rng.below(3)])
  at_first = Balanceable(lattice, lattice.struts.map(_ => true))
  var growth = Growth(lattice, budget, [0.0, 0.02, 1.0][rng.below(3)]) catch refusal {
    is_carried = lattice.load_sets.all(loads => at_first.has(lattice, loads))
    expect if is_carried { refusal is :nothing_to_carry } else { refusal is :loose(_) }
    return
  }

  for round in 0..=6 {
    earlier = growth.frame.history
    if round > 0 { growth.step() }
    frame = growth.frame
    expect frame.history[..earlier.size] == earlier
    expect units_of(lattice, frame).sum() == budget
    expect frame.history.last()?.member_count == frame.members.size
    check_by_textbook(lattice, frame)

    now = Balanceable(lattice, presence(lattice, frame))
    for loads in lattice.load_sets {
      expect now.has(lattice, loads)
      expect loads.all(one => now.has(lattice, [one]) == at_first.has(lattice, [one]))
    }
  }
}

test "pruning costs little stiffness, even where straight runs are slightly kinked" {
  var rng = random.new(each(0..6)), lattice = cantilever(6, 3)
  kink = each(0.0, 1e-7, 1e-3, 0.5)
  for edit joint in lattice.joints { joint += Vector { x: rng.float(), y: rng.float() } * kink }
  frame = grow(lattice, 100_000)
  expect frame.is_settled() and frame.members.size < lattice.struts.size / 2
  expect frame.history.all(stage => last_stiffness(frame) >= 0.99 * stage.stiffness)
}

// If some members were strained more than others, moving material to them would stiffen the frame.
test "a settled frame's members are equally strained, over all its load sets" {
  var lattice = cantilever(6, 4)
  lattice.load_sets.push([load(23, 1.0, 0.5), load(3, 0.0, -1.0)])
  strains = grow(lattice, 1_000_000).members.map(member => member.effort() / member.thickness())
  expect strains.all(strain => (strain / strains[0]).is_near(1.0, 0.02))
}
