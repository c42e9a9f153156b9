// Finds out whether a frame's forces depend on overlooking a kink.
//
// The solver takes a run with a very slight kink as partly straight, and how straight depends on
// the struts' units. So if such a run loses its brace, it may seem sound at first, and then give
// up its force a little more in each round.
import ./frame { Member }
import ./lattice { Lattice, Vector }
import ./shape { Shape }

// This fraction of the largest tension is too little to matter, and is well above its rounding.
const negligible = 1e-13

// Says whether the members in `after` overlook more force at a kink than those in `before` did.
pub fn overlooks_more(lattice: Lattice, before: [Member], after: [Member]) -> Bool {
  proved require lattice.has_its_joints()
  proved require every member in before { member.is_of(lattice) }
  proved require every member in after { member.is_of(lattice) }

  forces = overlooked(lattice, after)
  if forces.all(force => force <= negligible) { return false }
  for set, earlier in overlooked(lattice, before) {
    if forces[set] > earlier + negligible { return true }
  }

  false
}

// The most force that each set of loads leaves over at a kink.
fn overlooked(lattice: Lattice, members: [Member]) -> List<F64> {
  proved require lattice.has_its_joints(), every member in members { member.is_of(lattice) }
  claim result.size == lattice.load_sets.size

  directions = members.map(member => lattice.direction(member.strut))
  sets = List.filled_by(lattice.load_sets.size, set => left_over(lattice, members, directions, set))

  // There's seldom enough left over to be worth a solve.
  if sets.all(forces => forces.all(force => force.length() <= negligible)) {
    return List.filled(sets.size, 0.0)
  }

  var is_alive = List.filled(lattice.struts.size, false)
  for member in members { is_alive[member.strut] = true }
  Shape(lattice, is_alive).forces_on_kinks(sets)
}

// The force that a set of loads leaves over at each joint, as a fraction of its largest tension.
fn left_over(lattice: Lattice, members: [Member], directions: [Vector], set: Int) -> List<Vector> {
  proved require lattice.has_its_joints(), every member in members { member.is_of(lattice) }
  proved require directions.size == members.size, 0 <= set < lattice.load_sets.size
  claim result.size == lattice.joints.size

  largest = members.map(member => member.tensions[set].abs()).max() else 0.0
  if largest == 0.0 { return List.filled(lattice.joints.size, Vector.zero()) }

  freedoms = lattice.freedoms()
  var forces = lattice.net_forces(lattice.load_sets[set]).map(force => force / largest)
  for at, member in members {
    pull = directions[at] * (member.tensions[set] / largest)
    forces[member.from] += pull * freedoms[member.from]
    forces[member.to] -= pull * freedoms[member.to]
  }

  forces
}
