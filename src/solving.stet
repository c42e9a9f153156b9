// Works out the forces in a frame's members.
import ./balance { are_balanced }
import ./frame { Member, are_in_order, has_strut }
import ./kinks
import ./lattice { Lattice, Vector }
import ./springs { Springs }

// Makes a member of each strut with its units, and solves them under every load set. Returns none
// if floats aren't enough to balance the loads.
pub fn solve_members(lattice: Lattice, struts: [Int], units: [Int]) -> List<Member>? {
  require struts.size == units.size
  proved require lattice.has_its_joints(),
    every strut in struts { 0 <= strut < lattice.struts.size }

  claim if result is some(members) {
    members.map(member => member.strut) == struts and members.map(member => member.units) == units
  }

  claim if result is some(members) {
    every member in members { member.is_of(lattice) }
  }

  claim if result is some(members) { are_balanced(lattice, members) }

  var all_units = List.filled(lattice.struts.size, 0)
  for at, strut in struts { all_units[strut] = units[at] }
  springs = Springs.of_material(lattice, all_units)
  solutions = lattice.load_sets.map(loads => tensions_under(springs, lattice.net_forces(loads)))

  // `stet prove` finds this by itself, but the quicker check in `stet add` doesn't.
  prove every tensions in solutions { tensions.size == lattice.struts.size }

  members = List.filled_by(struts.size, at => {
    strut = struts[at]
    Member {
      strut,
      from: lattice.struts[strut].from,
      to: lattice.struts[strut].to,
      length: lattice.length(strut),
      units: units[at],
      tensions: solutions.map(tensions => tensions[strut]),
    }
  })

  if not are_balanced(lattice, members) { return none }
  members
}

// Returns each strut's tension under the net force on each joint. If the struts can't balance
// those, that's only an attempt, so the caller has to check it.
fn tensions_under(springs: Springs, forces: [Vector]) -> List<F64> {
  proved require forces.size == springs.joint_count()
  claim result.size == springs.strut_count

  largest = forces.map(force => force.max_abs_component()).max() else 0.0
  if largest == 0.0 { return List.filled(springs.strut_count, 0.0) }

  relative = forces.map(force => force / largest)
  best = kinks.better_attempt(springs, relative, springs.attempt(relative))
  best.tensions.map(tension => tension * largest)
}

// The tensions are the solver's answer for these very struts and units, and they balance the loads.
pub spec fn are_solved(lattice: Lattice, members: [Member]) -> Bool {
  lattice.has_its_joints()
    and members.size <= 1 << 48
    and (every member in members { member.is_of(lattice) })
    and are_balanced(lattice, members)
    and solve_members(
      lattice,
      members.map(member => member.strut),
      members.map(member => member.units),
    ) is some(solved)
    and identical(solved, members)
}

// Returns the living members, with their present units and the forces that they'd carry alone.
pub fn solve_living(lattice: Lattice, members: [Member], is_alive: [Bool]) -> List<Member>? {
  proved require lattice.has_its_joints(), every member in members { member.is_of(lattice) }
  proved require is_alive.size == lattice.struts.size

  claim if result is some(solved) { solved.size <= members.size }
  claim if result is some(solved) and are_in_order(members) { are_in_order(solved) }
  claim if result is some(solved) {
    every member in solved { member.is_of(lattice) }
  }

  claim if result is some(solved) {
    every strut, alive in is_alive {
      has_strut(solved, strut) == (alive and has_strut(members, strut))
    }
  }

  living = members.filter(member => is_alive[member.strut])
  if living.size == members.size { return living }
  solve_members(lattice, living.map(member => member.strut), living.map(member => member.units))
}
