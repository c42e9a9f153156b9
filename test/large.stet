// Grows a bridge from 5,870 struts, as a user would, and balances its joints by hand.
import struts { Lattice, Load, Support, Vector }

const budget = 10_000_000

fn main() {
  var lattice = Lattice.grid(40, 20)
  lattice.supports = [Support { joint: 0 }, Support { joint: 39 }]
  for joint in [10, 20, 30] {
    lattice.load_sets.push([Load { joint, force: Vector { x: 0.0, y: -1.0 } }])
  }

  frame = struts.grow(lattice, budget)
  if not frame.is_settled() { panic("the bridge didn't settle") }
  if frame.members.sum(member => member.units) != budget { panic("the budget wasn't spent") }
  if frame.members.size > lattice.struts.size / 4 { panic("too little was pruned") }

  for set, loads in lattice.load_sets {
    var forces = lattice.joints.map(_ => Vector.zero())
    for load in loads { forces[load.joint] += load.force }
    for member in frame.members {
      span = lattice.joints[member.to] - lattice.joints[member.from]
      pull = span / span.length() * member.tensions[set]
      forces[member.from] += pull
      forces[member.to] -= pull
    }

    for support in lattice.supports { forces[support.joint] = Vector.zero() }
    if not forces.all(force => force.length() < 1e-9) { panic("a joint is out of balance") }
  }
}
