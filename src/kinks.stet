// Finds out whether a frame's forces depend on overlooking a kink.
//
// The solver takes a run with a very slight kink as partly straight, and how straight depends on
// the struts' units. So if such a run loses its brace, it may seem sound at first, and then give
// up its force a little more in each round.
import ./frame { Member }
import ./lattice { Lattice, Vector }
import ./springs { Shape }

// This fraction of the largest tension is too little to matter, and is well above its rounding.
const negligible = 1e-13

// Says whether the members in `after` overlook more force at a kink than those in `before` did.
pub fn overlooks_more(lattice: Lattice, before: [Member], after: [Member]) -> Bool {
  proved require lattice.has_its_joints()
  proved require every member in before { member.is_of(lattice) }
  proved require every member in after { member.is_of(lattice) }

  for set in 0..lattice.load_sets.size {
    force = overlooked(lattice, after, set)
    if force > negligible and force > negligible + overlooked(lattice, before, set) { return true }
  }

  false
}

// The most force that a set of loads leaves over at a kink, as a fraction of its largest tension.
fn overlooked(lattice: Lattice, members: [Member], set: Int) -> F64 {
  proved require lattice.has_its_joints(), 0 <= set < lattice.load_sets.size
  proved require every member in members { member.is_of(lattice) }

  largest = members.map(member => member.tensions[set].abs()).max() else 0.0
  if largest == 0.0 { return 0.0 }

  freedoms = lattice.freedoms()
  var left_over = lattice.net_forces(lattice.load_sets[set]).map(force => force / largest)
  var is_alive = List.filled(lattice.struts.size, false)
  for member in members {
    pull = lattice.direction(member.strut) * (member.tensions[set] / largest)
    left_over[member.from] += pull * freedoms[member.from]
    left_over[member.to] -= pull * freedoms[member.to]
    is_alive[member.strut] = true
  }

  // There's seldom enough left over to be worth a solve.
  if left_over.all(force => force.length() <= negligible) { return 0.0 }
  Shape(lattice, is_alive).force_on_kinks(left_over)
}
