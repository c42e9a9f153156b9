// Lattices whose joints were rounded, as a drawing or a game gives them. That puts slight kinks in
// their slanted runs of struts.
import random
import struts { Fraction, Growth, Lattice }
import ../src/helpers { last_stiffness, settle }
import ../src/model
import ../src/samples { cantilever, span, tilted }

type Rounding = decimals(Int) | to_f32

fn rounded(take lattice: Lattice, rounding: Rounding) -> Lattice {
  for edit joint in lattice.joints {
    joint = joint.map(part => match rounding {
      :decimals(places) => part.round_to(places)
      :to_f32 => F64(F32(part))
    })
  }

  lattice
}

// These kinks are about as slight as the solver can tell from a straight line.
test "a tilted grid grows, however many digits its joints were rounded to" {
  (radians, places) = (F64(each(1..7)), each(7..14))
  lattice = rounded(tilted(cantilever(5, 3), radians.to_degrees()), :decimals(places))
  frame = struts.grow(lattice, 100_000)
  expect frame.history.all(stage => last_stiffness(frame) >= 0.99 * stage.stiffness)
}

// A span with a weight on each joint between its pins.
fn deck(columns: Size, rows: Size, reach: Size) -> Lattice {
  span(columns, rows, reach, List.filled_by(columns - 2, at => at + 1))
}

test "a frame that a cut leaves hanging by its kinks goes on to settle" {
  (columns, rows, degrees, places, strut) = each((9, 4, 60.0, 5, 18), (12, 6, 40.0, 6, 62))
  var growth =
    Growth(rounded(tilted(deck(columns, rows, 1), degrees), :decimals(places)), 1_000_000)
  settle(edit growth)
  expect last_stiffness(growth.frame) > 1000.0
  growth.cut(strut)
  settle(edit growth)
  expect last_stiffness(growth.frame) < 0.001
}

// A tilted span with weights along its bottom, or on a joint or two above that.
fn random_span(edit rng: random.Rng) -> Lattice {
  (columns, rows, reach) = (rng.between(4, 9), rng.between(3, 5), rng.between(1, 2))
  loaded = List.filled_by(rng.between(1, 2), _ => rng.between(columns, columns * rows - 1))
  lattice = if rng.chance(0.5) {
    deck(columns, rows, reach)
  } else {
    span(columns, rows, reach, loaded)
  }

  tilted(lattice, 1.0 + 88.0 * rng.float())
}

fn random_rounding(edit rng: random.Rng) -> Rounding {
  if rng.chance(0.15) { :to_f32 } else { :decimals(rng.between(4, 10)) }
}

// Makes the cut that leaves the least stiffness, of those that aren't refused.
fn cut_worst(edit growth: Growth) {
  before = copy growth
  for member in before.frame.members {
    var other = copy before
    other.cut(member.strut) catch _ { continue }
    if last_stiffness(other.frame) < last_stiffness(growth.frame) { growth = other }
  }
}

test "growth goes on after the worst cuts that are accepted, however the joints were rounded" {
  set_time_limit(120s)
  var rng = random.new(each(0..60))
  lattice = rounded(random_span(edit rng), random_rounding(edit rng))
  bracing: Fraction? = if rng.chance(0.3) { [0.0, 0.1][rng.below(2)] } else { none }
  var growth = Growth(lattice, [10_000, 1_000_000, 1_000_000_000][rng.below(3)], bracing: bracing)
  settle(edit growth)
  for _ in 0..3 {
    cut_worst(edit growth)
    settle(edit growth)
  }
}

test "grids that were rounded to eight decimals keep their stiffness" {
  (lattice, least) = each(
    (tilted(span(7, 4, 2, [20]), 15.0), 78_000.0),
    (tilted(span(5, 3, 2, [6, 12]), 35.0), 67_000.0),
  )

  frame = struts.grow(rounded(lattice, :decimals(8)), 1_000_000)
  expect frame.is_settled() and last_stiffness(frame) >= least
}

// A run that has lost the brace at its kink gives up its force in the rounds that follow.
test "however the joints were rounded, only pruning costs stiffness, and it costs little" {
  set_time_limit(120s)
  var rng = random.new(each(0..400))
  lattice = random_span(edit rng)

  // Eight or nine decimals give kinks that the solver can only half see. So can two kinks of five.
  rounding: Rounding = each(:decimals(5), :decimals(8), :decimals(9), random_rounding(edit rng))
  frame = struts.grow(rounded(lattice, rounding), 1_000_000)
  for round in 1..frame.history.size {
    (earlier, later) = (frame.history[round - 1], frame.history[round])
    kept = if later.member_count == earlier.member_count { 0.9999 } else { 0.95 }
    expect later.stiffness >= kept * earlier.stiffness
  }

  expect frame.history.all(stage => last_stiffness(frame) >= 0.95 * stage.stiffness)
}

// Some of a small grid's struts. They carry its load with no force above 1.37, and don't need
// strut 26, which is at position 12.
fn sparse_span() -> Lattice {
  var lattice = rounded(tilted(span(4, 5, 1, [16]), 30.0), :to_f32)
  kept = [
    1, 2, 11, 12, 14, 19, 20, 21, 22, 23, 24, 25, 26, 27, 28, 30, 32, 33, 34, 36, 37, 38, 40, 41,
    43, 45, 47, 50, 52, 53,
  ]
  lattice.struts = kept.map(strut => lattice.struts[strut])
  lattice
}

test "a member that no load needs can be cut, though that leaves a slight kink unbraced" {
  var growth = Growth(sparse_span(), 1_000_000)
  expect (growth.frame.members[12].from, growth.frame.members[12].to) == (8, 9)
  growth.cut(12)
  expect growth.frame.members.size == 29
}

test "the lattice without that member grows" {
  var lattice = sparse_span()
  _ = lattice.struts.remove(12)
  frame = struts.grow(lattice, 1_000_000)
  expect frame.is_settled() and last_stiffness(frame) >= 9000.0
}

// Says by the textbook whether the loads rest on a part of the lattice that's rigid. Slight kinks
// can't change that, whatever they do to the loose parts around it.
fn has_rigid_core(lattice: Lattice) -> Bool {
  var is_alive = lattice.struts.map(_ => true)
  loop {
    unbraced = model.unbraced_joints(lattice, is_alive)
    if unbraced.is_empty() { break }
    for joint in unbraced {
      for strut in model.struts_at(lattice, is_alive, joint) { is_alive[strut] = false }
    }
  }

  balanceable = model.Balanceable(lattice, is_alive)
  lattice.load_sets[0].all(load => balanceable.has(lattice, [load]))
}

test "struts that carry the loads with and without their kinks are never called loose" {
  set_time_limit(120s)
  var rng = random.new(1), sound_count = 0
  for _ in 0..300 {
    var lattice = random_span(edit rng)

    // About two struts for each joint leaves some parts rigid, and some not.
    fraction = min(1.0, 2.2 * F64(lattice.joints.size) / F64(lattice.struts.size))
    lattice.struts.retain(_ => rng.chance(fraction))
    if not has_rigid_core(lattice) { continue }
    sound_count += 1
    for places in 3..=13 { _ = Growth(rounded(lattice, :decimals(places)), 1_000_000) }
    _ = Growth(rounded(lattice, :to_f32), 1_000_000)
  }

  expect sound_count >= 30
}
