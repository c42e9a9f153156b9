// Checks that a frame's tensions balance its loads. Keep it apart from the solver that it checks.
import ./frame { Member }
import ./lattice { Lattice, Vector }

// The force that may be unbalanced at a joint, as a fraction of its set's largest load.
const allowed_imbalance = 1e-6

// Adds up the forces on each joint afresh, from the very numbers that the user will get. It's false
// if any of them is a NaN.
pub fn are_balanced(lattice: Lattice, members: [Member]) -> Bool {
  proved require lattice.has_its_joints(), every member in members { member.is_of(lattice) }

  freedoms = lattice.freedoms()
  directions = members.map(member => lattice.direction(member.strut))
  for set, loads in lattice.load_sets {
    sizes = loads.map(load => (load.force * freedoms[load.joint]).max_abs_component())
    largest = sizes.max() else 0.0
    if largest == 0.0 {
      if members.any(member => member.tensions[set] != 0.0) { return false }
      continue
    }

    // Each force is divided first, since very large or small ones wouldn't add up accurately.
    var forces = List.filled(lattice.joints.size, Vector.zero())
    for load in loads {
      forces[load.joint] += load.force * freedoms[load.joint] / largest
    }

    for at, member in members {
      pull = directions[at] * (member.tensions[set] / largest)
      forces[member.from] += pull * freedoms[member.from]
      forces[member.to] -= pull * freedoms[member.to]
    }

    if not forces.all(force => force.length() <= allowed_imbalance) { return false }
  }

  true
}
