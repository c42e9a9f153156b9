// Braced frames, as a user sees them.
import random
import struts { Fraction, Frame, Growth, Lattice, Loose, Strut, Vector, grow }
import ../src/model { Balanceable }
import ../src/samples { load, random_gappy, random_rigid, see_saw, sketch }

fn shares(frame: Frame) -> List<(Int, Int)> {
  frame.members.map(member => (member.strut, member.units))
}

fn presence(lattice: Lattice, frame: Frame) -> List<Bool> {
  var is_alive = lattice.struts.map(_ => false)
  for member in frame.members { is_alive[member.strut] = true }
  is_alive
}

// A weight on an upright post, which is strut 0. Strut 1 slopes, and carries nothing.
fn post() -> Lattice {
  sketch([(0.0, 0.0), (3.0, 0.0), (0.0, 4.0)], [(0, 2), (1, 2)], [0, 1], [load(2, 0.0, -1.0)])
}

test "a post only keeps its brace if it's asked to" {
  expect shares(grow(post(), 1000)) == [(0, 1000)]
  expect shares(grow(post(), 1000, bracing: 0.0)) == [(0, 999), (1, 1)]
}

test "a brace that isn't needed goes" {
  var lattice = post()
  lattice.struts += [Strut { from: 1, to: 2 }, Strut { from: 0, to: 1 }]
  expect grow(lattice, 1000, max_rounds: 1, bracing: 0.1).members.size == 2
}

// A post with no brace, and a joint that has no struts.
fn bare_post() -> Lattice {
  var lattice = post()
  lattice.struts.truncate(1)
  lattice.joints.push(Vector { x: 9.0, y: 9.0 })
  lattice
}

test "a lattice that isn't rigid can't be braced, though it carries its loads" {
  expect shares(grow(bare_post(), 1000)) == [(0, 1000)]
  expect grow(bare_post(), 1000, bracing: 0.1) fails :not_rigid([2])
  expect Growth(see_saw(), 1000, bracing: 0.0) fails :not_rigid([1, 2])
}

test "the other refusals come before the one for a lattice that isn't rigid" {
  pushed = Lattice { ..bare_post(), load_sets: [[load(2, 1.0, 0.0)]] }
  expect grow(pushed, 1000, bracing: 0.1) fails :loose(Loose {
    load_sets: [0],
    free_joints: [2, 3],
  })

  flawed = Lattice { ..bare_post(), load_sets: [[load(4, 0.0, -1.0)]] }
  expect grow(flawed, 1000, bracing: 0.1) fails :flawed(:load_joint_missing(0, 0))
  expect grow(Lattice { ..bare_post(), load_sets: [] }, 1000, bracing: 0.1) fails :nothing_to_carry
  expect grow(bare_post(), 0, bracing: 0.1) fails :budget_too_small(1)
}

// Steps until the frame settles, and checks every round by the textbook.
fn grow_checked(
  lattice: Lattice,
  budget: Int,
  bracing: Fraction,
  fade_below: Fraction = 0.02,
) -> Frame {
  var growth = Growth(lattice, budget, fade_below, bracing), was_alive = List<Bool>()
  loop {
    frame = growth.frame
    is_alive = presence(lattice, frame)
    if is_alive != was_alive {
      expect model.unbraced_joints(lattice, is_alive) == []
      balanceable = Balanceable(lattice, is_alive)
      expect lattice.load_sets.all(loads => loads.all(one => balanceable.has(lattice, [one])))
    }

    expect frame.members.sum(member => member.units) == budget
    if frame.is_settled() { return frame }
    expect frame.history.size <= 2000
    was_alive = is_alive
    growth.step()
  }
}

test "a random lattice is braced in every round, or refused with the textbook's joints" (
  seed: u32,
) {
  var rng = random.new(seed)
  lattice = if rng.chance(0.5) { random_rigid(edit rng) } else { random_gappy(edit rng) }
  budget = lattice.struts.size + rng.below([1, 50, 100_000][rng.below(3)])
  (bracing, fade_below) = ([0.0, 0.1, 0.5, 1.0][rng.below(4)], [0.0, 0.02, 1.0][rng.below(3)])
  _ = Growth(lattice, budget) catch refusal {
    expect Growth(lattice, budget, bracing: bracing) fails braced_refusal
      and braced_refusal == refusal
    return
  }

  unbraced = model.unbraced_joints(lattice, lattice.struts.map(_ => true))
  if not unbraced.is_empty() {
    expect Growth(lattice, budget, bracing: bracing) fails :not_rigid(joints) and joints == unbraced
    return
  }

  frame = grow_checked(lattice, budget, bracing, fade_below)
  expect grow(lattice, budget, fade_below, bracing: bracing) == frame
}
