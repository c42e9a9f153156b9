// Cutting a member, as a user sees it.
import math
import random
import struts { Fraction, Frame, Growth, Lattice, Loose, Refusal, Strut, Vector }
import ../src/helpers {
  check_by_textbook, last_stiffness, presence, settle, shares, struts_of, tensions, units_of,
}
import ../src/model
import ../src/samples {
  are_near, bracket, load, post_with_ledge, random_gappy, random_rigid, see_saw, sketch,
}
import ./designs

// A weight on three legs, of which strut 1 is upright.
fn tripod() -> Lattice {
  joints = [(-3.0, 0.0), (0.0, 0.0), (3.0, 0.0), (0.0, 4.0)]
  sketch(joints, [(0, 3), (1, 3), (2, 3)], [0, 1, 2], [load(3, 0.0, -1.0)])
}

test "the hardest worker can be cut, and the others take over" {
  var growth = Growth(tripod(), 1400)
  expect shares(growth.frame) == [(0, 500), (1, 400), (2, 500)]
  growth.cut(1)
  frame = growth.frame
  expect shares(frame) == [(0, 700), (2, 700)] and are_near(tensions(frame), [-0.625, -0.625])
  expect are_near(frame.history.map(stage => stage.stiffness), [50.6, 35.84])
  expect frame.history.map(stage => stage.member_count) == [3, 2]
}

test "a member that a cut leaves idle waits for a round" {
  var growth = Growth(tripod(), 1400)
  growth.cut(0)
  expect shares(growth.frame) == [(1, 1399), (2, 1)]
  expect are_near(tensions(growth.frame), [-1.0, 0.0])
  expect last_stiffness(growth.frame).is_near(87.4375, 1e-9)
  settle(edit growth)
  expect shares(growth.frame) == [(1, 1400)]
}

test "with bracing, a member that a cut leaves idle has its least share" {
  var growth = Growth(tripod(), 1400, bracing: 0.1)
  growth.cut(0)
  expect shares(growth.frame) == [(1, 1323), (2, 77)]
  expect last_stiffness(growth.frame).is_near(82.6875, 1e-9)
  settle(edit growth)
  expect shares(growth.frame) == [(1, 1323), (2, 77)]
}

test "a cut wakes a settled frame for ten more rounds" {
  twins = sketch([(0.0, 0.0), (0.0, 4.0)], [(0, 1), (0, 1)], [0], [load(1, 0.0, -1.0)])
  var growth = Growth(twins, 1000)
  settle(edit growth)
  expect growth.frame.history.size == 11 and shares(growth.frame) == [(0, 500), (1, 500)]
  growth.cut(0)
  expect shares(growth.frame) == [(1, 1000)] and are_near(tensions(growth.frame), [-1.0])
  expect growth.frame.history.size == 12 and not growth.frame.is_settled()
  settle(edit growth)
  expect growth.frame.history.size == 22
}

test "a number that isn't a present member's is refused, and growth goes on as it would have" {
  var growth = Growth(tripod(), 1400)
  growth.cut(1)
  var untouched = copy growth
  strut = each(1, 3, -1, Int.min_value(), Int.max_value())
  expect growth.cut(strut) fails refusal
    and refusal == :not_a_member(strut)
    and "{refusal}".contains("strut {strut} ")
  expect growth.frame == untouched.frame
  growth.step()
  untouched.step()
  expect growth.frame == untouched.frame
}

test "a strut that's been pruned can't be cut, and the frame stays settled" {
  var growth = Growth(tripod(), 1400)
  settle(edit growth)
  expect struts_of(growth.frame) == [1]
  expect growth.cut(0) fails :not_a_member(0)
  expect growth.frame.is_settled()
}

test "a bridge heals after a cut at its crown" {
  (is_braced, member_count, least_stiffness) = each((false, 766, 95.0), (true, 1093, 90.0))
  bridge = designs.bridge(21, 8)
  expect bridge.struts[1083] == Strut { from: 157, to: 158 }

  bracing: Fraction? = if is_braced { 0.1 } else { none }
  var growth = Growth(bridge, 1_000_000, bracing: bracing)
  for _ in 0..5 { growth.step() }
  expect growth.frame.members.size == member_count
  growth.cut(1083)
  expect growth.frame.members.size == member_count - 1
  settle(edit growth)
  expect last_stiffness(growth.frame) >= least_stiffness and not struts_of(growth.frame).has(1083)
}

test "a bridge that has settled may never heal" {
  bridge = designs.bridge(21, 8)
  expect bridge.struts[36] == Strut { from: 5, to: 6 }
  var growth = Growth(bridge, 1_000_000)
  settle(edit growth)
  expect growth.frame.members.size == 196 and last_stiffness(growth.frame).is_near(110.86, 0.005)
  growth.cut(36)
  expect last_stiffness(growth.frame).is_near(0.0451, 0.000_05)
  settle(edit growth)
  expect growth.frame.members.size == 185 and last_stiffness(growth.frame).is_near(0.0452, 0.000_05)
}

// The post has a twin, which is strut 4, and the ledge is idle.
fn braced_posts_after_nine_rounds() -> Growth {
  var lattice = post_with_ledge()
  lattice.struts.push(lattice.struts[0])
  var growth = Growth(lattice, 1000, bracing: 0.1)
  for _ in 0..9 { growth.step() }
  growth
}

test "a cut in the tenth round skips that clear-out" {
  var growth = braced_posts_after_nine_rounds()
  growth.cut(4)
  after_cut = shares(growth.frame)
  expect after_cut == [(0, 926), (1, 31), (2, 18), (3, 25)]
  for _ in 0..9 { growth.step() }
  expect shares(growth.frame) == after_cut
  growth.step()
  expect shares(growth.frame) == [(0, 945), (1, 55)]
  settle(edit growth)
  expect growth.frame.history.size == 31
}

test "a refused cut isn't a round, so it doesn't put off a clear-out" {
  var growth = braced_posts_after_nine_rounds()
  expect growth.cut(1) fails :needed_as_brace(1, [2, 3])
  growth.step()
  expect shares(growth.frame) == [(0, 481), (1, 38), (4, 481)]
  settle(edit growth)
  expect growth.frame.history.size == 21
}

test "after a cut, a strut that was kept still waits for its effort to halve" {
  joints = [(3.0, 4.0), (2.0, 2.0), (1.0, 1.0), (4.0, 1.0), (2.0, 5.0)]
  struts = [(0, 2), (1, 2), (0, 3), (1, 3), (2, 3), (0, 4), (1, 4), (2, 4), (3, 4)]
  var growth = Growth(sketch(joints, struts, [0, 1], [load(4, 0.0, -1.0)]), 10_000)
  for _ in 0..3 { growth.step() }
  growth.cut(8)
  expect struts_of(growth.frame) == [0, 1, 2, 3, 4, 5, 6, 7]
  growth.step()
  expect shares(growth.frame) == [(5, 1), (6, 9999)]
  settle(edit growth)
  expect struts_of(growth.frame) == [6]
}

test "the last member can't be cut, and joints that went earlier aren't blamed" {
  var lattice = tripod()
  lattice.joints.push(Vector { x: 3.0, y: 4.0 })
  lattice.struts.push(Strut { from: 3, to: 4 })
  var growth = Growth(lattice, 1400)
  settle(edit growth)
  before = growth.frame
  expect growth.cut(1) fails :needed_by_loads(1, Loose { load_sets: [0], free_joints: [3] })
  expect growth.frame == before
}

test "a member can't be cut if the faintest breeze needs it, in the weight's set or its own" {
  var lattice = tripod()
  lattice.load_sets.push([])
  set = each(0, 1)
  lattice.load_sets[set].push(load(3, each(1e-6, 1e-300), 0.0))
  var growth = Growth(lattice, 1400)
  growth.cut(0)
  expect growth.cut(2) fails :needed_by_loads(2, loose)
    and loose == Loose { load_sets: [set], free_joints: [3] }
}

test "a set that would fall is named once, however many of its loads need the member" {
  var lattice = bracket()
  lattice.load_sets = [[load(2, 0.0, -1.0), load(2, 1.0, 1.0)], [load(2, 1.0, 0.0)]]
  lattice.load_sets.push(lattice.load_sets[0])
  var growth = Growth(lattice, 1000)
  expect growth.cut(1) fails :needed_by_loads(1, Loose { load_sets: [0, 2], free_joints: [2] })
}

test "a see-saw's loads go on standing together" {
  var lattice = see_saw()
  lattice.struts.push(lattice.struts[2])
  var growth = Growth(lattice, 1000)
  growth.cut(2)
  expect growth.cut(each(0, 1, 3)) fails :needed_by_loads(_, _)
}

test "a braced frame's last brace can't be cut, though no load needs it" {
  var braced = Growth(tripod(), 1400, bracing: each(0.0, 0.1)), plain = Growth(tripod(), 1400)
  braced.cut(0)
  plain.cut(0)
  before = braced.frame
  expect braced.cut(2) fails :needed_as_brace(2, [3])
  expect braced.frame == before
  plain.cut(2)
  expect shares(plain.frame) == [(1, 1400)]
}

test "a cut doesn't take an idle joint with it, so a braced frame refuses to leave one dangling" {
  var lattice = tripod()
  lattice.joints.push(Vector { x: 3.0, y: 4.0 })
  lattice.struts += [Strut { from: 3, to: 4 }, Strut { from: 2, to: 4 }]
  var growth = Growth(lattice, 1400, bracing: 0.1)
  expect growth.cut(each(3, 4)) fails :needed_as_brace(_, [4])
}

test "a member that's needed both by a load and as a brace is refused for the load" {
  var growth = Growth(bracket(), 1000, bracing: 0.1)
  expect growth.cut(each(0, 1)) fails :needed_by_loads(_, _)
}

test "a cut that leaves too little stiffness for a float is refused, and changes nothing" {
  joints = [(0.0, 0.0), (0.0, 1.0), (0.0, 1e200)]
  var growth = Growth(sketch(joints, [(0, 1), (0, 2)], [1, 2], [load(0, 0.0, -1.0)]), 1000)
  before = growth.frame
  expect growth.cut(0) fails :beyond_precision
  expect growth.frame == before
  growth.cut(1)
  expect shares(growth.frame) == [(0, 1000)]
}

// What the textbook says of a cut, given which struts are there before it.
fn expected_refusal(lattice: Lattice, was_alive: [Bool], strut: Int, is_braced: Bool) -> Refusal? {
  if was_alive.get(strut) != true { return :not_a_member(strut) }
  is_alive = List.filled_by(was_alive.size, at => was_alive[at] and at != strut)
  load_sets = model.fallen_sets(lattice, is_alive)
  if not load_sets.is_empty() {
    free_joints = model.free_joints(lattice, is_alive)
      .filter(joint => not model.struts_at(lattice, was_alive, joint).is_empty())
    return :needed_by_loads(strut, Loose { load_sets, free_joints })
  }

  unbraced = model.unbraced_joints(lattice, is_alive)
  if is_braced and not unbraced.is_empty() { return :needed_as_brace(strut, unbraced) }
  none
}

// Checks the frame that a cut has left against the textbook.
fn check_cut(lattice: Lattice, before: Frame, strut: Int, growth: Growth) {
  (frame, budget) = (growth.frame, growth.budget)
  expect struts_of(frame) == struts_of(before).filter(other => other != strut)
  expect frame.history[..frame.history.size - 1] == before.history and not frame.is_settled()
  check_by_textbook(lattice, frame)

  // The shares go by the forces that the others would carry with the units that they had.
  var old_units = units_of(lattice, before)
  old_units[strut] = 0
  forces = lattice.load_sets.map(loads => model.tensions(lattice, old_units, loads))
  work = frame.members.map(member => {
    math.sum_of(forces, set => set[member.strut].powi(2)).sqrt() * member.length
  })

  lengths = frame.members.map(member => member.length)
  least = model.least_shares(budget, lengths, growth.bracing else 0.0)
  if math.sum(least) > F64(budget) { return }

  // Each share may lose a unit to rounding, and those scraps may all end up on one member.
  for at, share in model.braced_shares(budget, work, least) {
    expect F64(frame.members[at].units).is_near(share, F64(frame.members.size))
  }
}

test "random cuts and rounds agree with the textbook, and refused cuts leave no trace" (seed: u32) {
  var rng = random.new(seed)
  lattice = if rng.chance(0.5) { random_rigid(edit rng) } else { random_gappy(edit rng) }
  budget = lattice.struts.size + rng.below([1, 50, 100_000][rng.below(3)])
  bracing: Fraction? = if rng.chance(0.5) { [0.0, 0.1, 1.0][rng.below(3)] } else { none }
  var growth = Growth(lattice, budget, [0.0, 0.02, 1.0][rng.below(3)], bracing) catch refusal {
    expect refusal is :loose(_) | :nothing_to_carry | :not_rigid(_)
    return
  }

  // This one is never asked for a cut that's refused.
  var twin = copy growth
  for _ in 0..8 {
    for _ in 0..[0, 0, 1, 12][rng.below(4)] {
      growth.step()
      twin.step()
    }

    before = growth.frame
    member = before.members[rng.below(before.members.size)]
    strut = if rng.chance(0.8) { member.strut } else { rng.between(-1, lattice.struts.size) }
    was_alive = presence(lattice, before)
    if expected_refusal(lattice, was_alive, strut, bracing is not none) is some(expected) {
      expect growth.cut(strut) fails refusal and refusal == expected
    } else {
      growth.cut(strut)
      twin.cut(strut)
      check_cut(lattice, before, strut, growth)
    }

    expect growth.frame == twin.frame
  }
}
