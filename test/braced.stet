// Grows braced frames of up to 600 joints, as a user would. Their joints are at whole numbers, so
// rigidity can be checked exactly, with no floats.
import random
import struts { Frame, Growth, Lattice, Member, Support }
import ../tests/designs { bridge, tower, weight }

const budget = 1_000_000
const prime = 1_000_000_007

// A weight straight above the roller. It only needs a column, which is braced and tied to the pin.
fn column(columns: Size, rows: Size, reach: Size) -> Lattice {
  var lattice = Lattice.grid(columns, rows, reach)
  lattice.supports = [Support { joint: 0 }, Support { joint: columns - 1, hold: :rolls_along_x }]
  lattice.load_sets = [[weight(columns * rows - 1)]]
  lattice
}

// Each member and each support is an equation on how the joints move. The frame is rigid if those
// fix both coordinates of every joint that it uses. Working modulo a prime can only lose equations.
fn is_rigid(lattice: Lattice, members: [Member]) -> Bool {
  size = 2 * lattice.joints.size
  var pivots = Map<Int, List<Int>>()
  for support in lattice.supports {
    for axis, is_held in [support.hold.holds_x, support.hold.holds_y] {
      held = 2 * support.joint + axis
      if is_held {
        pivots[held] = List.filled_by(size, at => if at == held { 1 } else { 0 })
      }
    }
  }

  for member in members {
    span = lattice.joints[member.to] - lattice.joints[member.from]
    var row = List.filled(size, 0)
    for axis, part in [span.x, span.y] {
      whole = part.to_int() else panic("a span is a small number")
      (row[2 * member.to + axis], row[2 * member.from + axis]) = (whole, -whole)
    }

    add_equation(edit pivots, row)
  }

  members.all(member => {
    [member.from, member.to].all(joint => pivots.has(2 * joint) and pivots.has(2 * joint + 1))
  })
}

// One step of Gaussian elimination. Each pivot row is kept under the column that it starts at.
fn add_equation(edit pivots: Map<Int, List<Int>>, take row: List<Int>) {
  for column in 0..row.size {
    lead = row[column]
    if lead == 0 { continue }
    pivot = pivots.get(column) else {
      pivots[column] = row
      return
    }

    for at in column..row.size {
      row[at] = (row[at] * pivot[column] - pivot[at] * lead) % prime
    }
  }
}

fn check(name: Str, lattice: Lattice, time_limit: Duration = 10s) -> Frame {
  var growth = Growth(lattice, budget, bracing: 0.1), checked_size = 0, growing = 0s
  loop {
    members = growth.frame.members
    if members.size != checked_size and not is_rigid(lattice, members) { panic("it isn't rigid") }
    checked_size = members.size
    if growth.frame.is_settled() { break }
    if growth.frame.history.size > 2000 { panic("it didn't settle") }
    start = Clock.monotonic()
    growth.step()
    growing += Clock.monotonic() - start
  }

  check_cuts(lattice, growth)
  members = growth.frame.members
  for idle in members.filter(is_idle) {
    if is_rigid(lattice, members.filter(member => member.strut != idle.strut)) {
      panic("an idle strut could have gone")
    }
  }

  for joint in 0..lattice.joints.size {
    own = members.filter(member => ends_at(member, joint))
    rest = members.filter(member => not ends_at(member, joint))
    if not own.is_empty() and own.all(is_idle) and is_rigid(lattice, rest) {
      panic("an idle joint could have gone")
    }
  }

  Console.print("{name} has {members.size} members, and took {growing.ms()} ms")
  if growing > time_limit { panic("growth was too slow") }
  growth.frame
}

// A cut has to be made just when the frame is rigid without the member.
fn check_cuts(lattice: Lattice, growth: Growth) {
  for member in growth.frame.members {
    var other = copy growth
    rest = growth.frame.members.filter(kept => kept.strut != member.strut)
    other.cut(member.strut) catch _ {
      if is_rigid(lattice, rest) { panic("a sound cut was refused") }
      continue
    }

    if not is_rigid(lattice, rest) { panic("a cut left the frame floppy") }
  }
}

// Most of a grid is idle under a weight that's nearly above a support. Pruning those parts can
// leave chains of levers that are too soft for floats to tell from loose ones.
fn random_column(edit rng: random.Rng) -> Lattice {
  (columns, rows) = (rng.between(16, 26), rng.between(12, 18))
  var lattice = column(columns, rows, rng.between(1, 2))
  lattice.load_sets[0][0].force.x = [0.0, 0.01, -0.01][rng.below(3)]
  lattice
}

fn check_size(frame: Frame, most_members: Int, least_stiffness: F64) {
  if frame.members.size > most_members { panic("it has too many members") }
  stage = frame.history.last() else panic("a frame has a history")
  if stage.stiffness < least_stiffness { panic("it isn't stiff enough") }
}

fn is_idle(member: Member) -> Bool { member.effort() < 1e-9 }

fn ends_at(member: Member, joint: Int) -> Bool { member.from == joint or member.to == joint }

fn main() {
  check_size(check("the tower", tower(9, 15)), 60, 4600.0)
  check_size(check("the bridge", bridge(21, 8)), 320, 104.0)
  _ = check("a tower of 200 joints", tower(10, 20))
  _ = check("a bridge of 200 joints", bridge(25, 8))
  check_size(check("a column in 21 by 8", column(21, 8, 2)), 115, 18_000.0)
  check_size(check("a column in 9 by 15", column(9, 15, 2)), 110, 4500.0)
  check_size(check("a column in 20 by 20", column(20, 20, 2)), 180, 2450.0)
  check_size(check("the same with reach 1", column(20, 20, 1)), 220, 2450.0)
  _ = check("a column in 30 by 20", column(30, 20, 3), 90s)

  var rng = random.new(1)
  for _ in 0..4 { _ = check("a random column", random_column(edit rng), 30s) }

  // This tries the check itself.
  if is_rigid(tower(9, 15), struts.grow(tower(9, 15), budget).members) {
    panic("a bare column passed as rigid")
  }
}
