// Grows a bridge from 5,870 struts, as a user would, and balances its joints by hand. Then it grows
// it again, with cuts along the way.
import struts { Frame, Growth, Lattice, Load, Member, Support, Vector }

const budget = 10_000_000

fn main() {
  var lattice = Lattice.grid(40, 20)
  lattice.supports = [Support { joint: 0 }, Support { joint: 39 }]
  for joint in [10, 20, 30] {
    lattice.load_sets.push([Load { joint, force: Vector { x: 0.0, y: -1.0 } }])
  }

  check(lattice, struts.grow(lattice, budget))

  // The hardest workers are at the pins, so cutting them soon leaves a pin with one that's needed.
  var growth = Growth(lattice, budget), cut_struts = List<Int>()
  loop {
    hardest = growth.frame.members.max_by(member => member.effort()) else panic("no members")
    growth.cut(hardest.strut) catch :needed_by_loads(_, _) {
      if not is_last_prop(growth.frame, hardest) { panic("a cut was wrongly refused") }
      break
    }

    cut_struts.push(hardest.strut)
    growth.step()
  }

  while not growth.frame.is_settled() and growth.frame.history.size <= 2000 { growth.step() }
  if growth.frame.members.any(member => cut_struts.has(member.strut)) { panic("a strut came back") }
  check(lattice, growth.frame)
}

// Says whether it's the only member at one of the pins that isn't level.
fn is_last_prop(frame: Frame, member: Member) -> Bool {
  props = frame.members.filter(other => other.from == member.from and other.to >= 40)
  member.from is 0 | 39 and props == [member]
}

fn check(lattice: Lattice, frame: Frame) {
  if not frame.is_settled() { panic("the bridge didn't settle") }
  if frame.members.sum(member => member.units) != budget { panic("the budget wasn't spent") }
  if frame.members.size > lattice.struts.size / 4 { panic("too little was pruned") }

  for set, loads in lattice.load_sets {
    var forces = lattice.joints.map(_ => Vector.zero())
    for load in loads { forces[load.joint] += load.force }
    for member in frame.members {
      span = lattice.joints[member.to] - lattice.joints[member.from]
      pull = span / span.length() * member.tensions[set]
      forces[member.from] += pull
      forces[member.to] -= pull
    }

    for support in lattice.supports { forces[support.joint] = Vector.zero() }
    if not forces.all(force => force.length() < 1e-9) { panic("a joint is out of balance") }
  }
}
