// Braced frames, as a user sees them.
import math
import random
import struts { Fraction, Frame, Growth, Lattice, Loose, Strut, Support, Vector, grow }
import ../src/helpers { last_stiffness, presence, shares, struts_of, tensions }
import ../src/model
import ../src/samples {
  are_near, load, post, post_with_ledge, pulled_cantilever, random_gappy, random_rigid, see_saw,
  sketch,
}
import ./designs

test "a post only keeps its brace if it's asked to" {
  expect shares(grow(post(), 1000)) == [(0, 1000)]
  expect shares(grow(post(), 1000, bracing: 0.0)) == [(0, 999), (1, 1)]
}

test "an idle brace has its least share, and the post has the rest" {
  frame = grow_checked(post(), 1000, 0.1)
  expect shares(frame) == [(0, 945), (1, 55)] and are_near(tensions(frame), [-1.0, 0.0])
  expect last_stiffness(frame).is_near(59.0625, 1e-9)
}

test "a straight run is braced at each joint" {
  joints = [(0.0, 0.0), (0.0, 4.0), (0.0, 8.0), (3.0, 4.0)]
  lattice = sketch(joints, [(0, 1), (1, 2), (3, 1), (3, 2)], [0, 3], [load(2, 0.0, -1.0)])
  frame = grow_checked(lattice, 1610, 0.25)
  expect shares(frame) == [(0, 705), (1, 705), (2, 75), (3, 125)]
  expect are_near(tensions(frame), [-1.0, -1.0, 0.0, 0.0])
  expect last_stiffness(frame).is_near(22.03125, 1e-9)
}

test "in a tight budget, one unit for each strut comes before the least shares" {
  var lattice = post()
  lattice.joints[1].x = 30.0
  lattice.struts.push(lattice.struts[0])
  expect shares(Growth(lattice, 3, bracing: 1.0).frame) == [(0, 1), (1, 1), (2, 1)]
}

test "a brace that isn't needed goes" {
  var lattice = post()
  lattice.struts += [Strut { from: 1, to: 2 }, Strut { from: 0, to: 1 }]
  expect grow(lattice, 1000, max_rounds: 10, bracing: 0.1).members.size == 2
}

test "an idle joint goes with its struts" {
  expect shares(grow_checked(post_with_ledge(), 1000, 0.1)) == [(0, 945), (1, 55)]
}

test "a slight load keeps its joint, and that's braced" {
  var lattice = post_with_ledge()
  lattice.load_sets.push([load(3, 0.0, -1e-12)])
  expect struts_of(grow_checked(lattice, 1000, 0.1)) == [0, 1, 2, 3]
  expect struts_of(grow(lattice, 1000)) == [0, 3]
}

test "a long idle limb goes in one clear-out, though a joint beside it has to stay as a brace" {
  // The weight is on a post at the wall. The rest of the boom only braces that.
  var boom = Lattice.grid(60, 2, 1)
  boom.struts.retain(strut => (strut.from, strut.to) != (1, 60))
  boom.supports = [Support { joint: 0 }, Support { joint: 1 }]
  boom.load_sets = [[load(60, 0.0, -1.0)]]
  frame = grow(boom, 1_000_000, max_rounds: 10, bracing: 0.1)
  ends = frame.members.map(member => (member.from, member.to))
  expect ends == [(0, 1), (0, 60), (0, 61), (1, 61), (60, 61)]

  // The strut between the pins isn't part of the limb, so it goes in the next clear-out.
  later = grow(boom, 1_000_000, max_rounds: 20, bracing: 0.1)
  expect struts_of(later) == struts_of(frame)[1..]
}

test "a brace goes once the joint that it was kept for has gone" {
  // The weight hangs from joint 0. Joint 2 is on a slower way down, which withers. Joint 3 only
  // holds joint 2 in line, so its struts are idle from the start.
  joints = [(0.0, 0.0), (0.0, 1.0), (0.0, -1.0), (1.0, -1.0), (0.0, -2.0), (1.0, 0.0), (2.0, -2.0)]
  struts = [(0, 1), (0, 5), (0, 2), (2, 4), (2, 3), (3, 5), (3, 6), (0, 1)]
  lattice = sketch(joints, struts, [1, 4, 5, 6], [load(0, 0.0, -1.0)])
  bracing = each(0.0, 0.1)
  expect grow(lattice, 100_000, max_rounds: 2, bracing: bracing).members.size == 8
  expect struts_of(grow_checked(lattice, 100_000, bracing)) == [0, 1, 7]
}

test "the longest spare brace goes" {
  joints = [(0.0, 0.0), (3.0, 0.0), (0.0, 4.0), (3.0, 4.0)]
  loads = [load(2, 0.0, -1.0), load(3, 0.0, -1.0)]
  portal = sketch(joints, [(0, 2), (1, 3), (2, 3), (0, 3), (1, 2)], [0, 1], loads)
  frame = grow_checked(portal, 1600, 0.1)
  expect shares(frame) == [(0, 760), (1, 760), (2, 30), (4, 50)]
  expect frame.history.size == 21 and last_stiffness(frame).is_near(47.5, 1e-9)
}

test "a brace stays near a load, however slight" {
  // Either joint 4 or joint 5 can brace the rest. Joint 5 is next to the slight load.
  joints = [(0.0, 0.0), (0.0, 4.0), (5.0, 0.0), (5.0, 8.0), (2.0, 2.0), (4.0, 6.0)]
  struts = [(0, 1), (2, 1), (2, 3), (4, 3), (4, 2), (4, 1), (5, 3), (5, 2), (5, 1)]
  var lattice = sketch(joints, struts, [0, 2], [load(1, 0.0, -1.0)])
  lattice.load_sets.push([load(3, 0.0, -1e-6)])
  expect shares(grow_checked(lattice, 1000, 0.1))
    == [(0, 915), (1, 20), (2, 25), (6, 7), (7, 19), (8, 14)]
}

test "a braced cantilever with two load sets grows these very units" {
  frame = grow(pulled_cantilever(), 100_000, bracing: 0.1)
  expect frame.is_settled() and frame.history.size == 65
  expect frame.members.map(member => member.units) == [
    8296, 391, 10229, 8296, 276, 618, 8296, 618, 5339, 795, 391, 10074, 276, 391, 12305, 3681, 618,
    795, 276, 10074, 391, 5766, 5766, 5766, 276,
  ]
}

// These two are too large for the textbook, so test/braced.stet checks their rounds.
test "a tower needs a few braces, and keeps most of its stiffness" {
  tower = designs.tower(9, 15)
  unbraced = grow(tower, 1_000_000)
  expect unbraced.members.size == 14 and last_stiffness(unbraced).is_near(5102.0, 0.5)
  braced = grow(tower, 1_000_000, bracing: 0.1)
  expect braced.is_settled() and braced.members.size <= 70
  expect last_stiffness(braced) >= 0.85 * last_stiffness(unbraced)
}

test "a bridge needs a few braces, and keeps most of its stiffness" {
  bridge = designs.bridge(21, 8)
  unbraced = grow(bridge, 1_000_000)
  expect unbraced.members.size == 196 and last_stiffness(unbraced).is_near(110.9, 0.05)
  braced = grow(bridge, 1_000_000, bracing: 0.1)
  expect braced.is_settled() and braced.members.size <= 300
  expect last_stiffness(braced) >= 0.9 * last_stiffness(unbraced)
}

// A post with no brace, and a joint that has no struts.
fn bare_post() -> Lattice {
  var lattice = post()
  lattice.struts.truncate(1)
  lattice.joints.push(Vector { x: 9.0, y: 9.0 })
  lattice
}

test "a lattice that isn't rigid can't be braced, though it carries its loads" {
  expect shares(grow(bare_post(), 1000)) == [(0, 1000)]
  expect grow(bare_post(), 1000, bracing: 0.1) fails :not_rigid([2])
  expect Growth(see_saw(), 1000, bracing: 0.0) fails :not_rigid([1, 2])
}

test "loads that cancel on a joint with no struts don't stop a frame from being braced" {
  var lattice = post()
  lattice.joints.push(Vector { x: 9.0, y: 9.0 })
  lattice.load_sets.push([load(3, 1.0, -1.0), load(3, -1.0, 1.0)])
  expect shares(grow_checked(lattice, 1000, 0.1)) == [(0, 945), (1, 55)]
}

test "the other refusals come before the one for a lattice that isn't rigid" {
  pushed = Lattice { ..bare_post(), load_sets: [[load(2, 1.0, 0.0)]] }
  expect grow(pushed, 1000, bracing: 0.1) fails :loose(Loose {
    load_sets: [0],
    free_joints: [2, 3],
  })

  flawed = Lattice { ..bare_post(), load_sets: [[load(4, 0.0, -1.0)]] }
  expect grow(flawed, 1000, bracing: 0.1) fails :flawed(:load_joint_missing(0, 0))
  expect grow(Lattice { ..bare_post(), load_sets: [] }, 1000, bracing: 0.1) fails :nothing_to_carry
  expect grow(bare_post(), 0, bracing: 0.1) fails :budget_too_small(1)
}

// Steps until the frame settles, and checks every round by the textbook. In the end, nothing that
// carries no force may be left to spare.
fn grow_checked(
  lattice: Lattice,
  budget: Int,
  bracing: Fraction,
  fade_below: Fraction = 0.02,
) -> Frame {
  var growth = Growth(lattice, budget, fade_below, bracing), was_alive = List<Bool>()
  loop {
    frame = growth.frame
    is_alive = presence(lattice, frame)
    expect is_alive == was_alive or model.stands_braced(lattice, is_alive)
    expect frame.members.sum(member => member.units) == budget
    least = model.least_shares(budget, frame.members.map(member => member.length), bracing)
    if math.sum(least) <= F64(budget) {
      for at, member in frame.members { expect F64(member.units) >= least[at] }
    }

    if frame.is_settled() {
      idle = frame.members.filter(member => member.effort() < 1e-13).map(member => member.strut)
      expect model.spare_parts(lattice, is_alive, idle) == []
      return frame
    }

    expect frame.history.size <= 2000
    was_alive = is_alive
    growth.step()
  }
}

test "a random lattice is braced in every round, or refused with the textbook's joints" (
  seed: u32,
) {
  var rng = random.new(seed)
  lattice = if rng.chance(0.5) { random_rigid(edit rng) } else { random_gappy(edit rng) }
  budget = lattice.struts.size + rng.below([1, 50, 100_000][rng.below(3)])
  (bracing, fade_below) = ([0.0, 0.1, 0.5, 1.0][rng.below(4)], [0.0, 0.02, 1.0][rng.below(3)])
  _ = Growth(lattice, budget) catch refusal {
    expect Growth(lattice, budget, bracing: bracing) fails braced_refusal
      and braced_refusal == refusal
    return
  }

  unbraced = model.unbraced_joints(lattice, lattice.struts.map(_ => true))
  if not unbraced.is_empty() {
    expect Growth(lattice, budget, bracing: bracing) fails :not_rigid(joints) and joints == unbraced
    return
  }

  frame = grow_checked(lattice, budget, bracing, fade_below)
  expect grow(lattice, budget, fade_below, bracing: bracing) == frame
}

// A strip two joints wide along two edges is enough, and has about 4 members for each column and
// row.
test "a weight above a support is braced by a few strips, and not by the whole grid" (seed: u32) {
  var rng = random.new(seed)
  (columns, rows) = (rng.between(6, 12), rng.between(6, 12))
  var lattice = Lattice.grid(columns, rows, rng.between(1, 2))
  var feet = [0, columns - 1]
  rng.shuffle(edit feet)
  lattice.supports = [Support { joint: feet[0] }, Support { joint: feet[1], hold: :rolls_along_x }]
  lattice.load_sets = [[load((rows - 1) * columns + feet[rng.below(2)], 0.0, -1.0)]]
  frame = grow(lattice, 1_000_000, bracing: [0.0, 0.1, 0.3][rng.below(3)])
  expect frame.is_settled() and frame.members.size <= 5 * (columns + rows)
}
