// What the user gets back: the surviving members, their forces and the history of the stiffness.
import ./lattice { Lattice }

// A strut that has survived. `strut` is its position in the lattice's list, and `units` is its
// volume. It has a tension for each load set, which is negative for compression.
pub data Member { strut: Int, from: Int, to: Int, length: F64, units: Int, tensions: List<F64> }

// The member has its strut's own joints and length, and a tension for each load set.
pub spec fn Member.is_of(self, lattice: Lattice) -> Bool {
  lattice.has_its_joints()
    and 0 <= @strut < lattice.struts.size
    and @from == lattice.struts[@strut].from
    and @to == lattice.struts[@strut].to
    and identical(@length, lattice.length(@strut))
    and @tensions.size == lattice.load_sets.size
}

// The area of the member's cross section.
pub fn Member.thickness(self) -> F64 { F64(@units) / @length }

// How hard the member works over all the load sets: the root of the sum of its squared tensions.
pub fn Member.effort(self) -> F64 { norm(@tensions) }

// Volumes in proportion to this strain every member equally, which is the stiffest way to carry the
// present forces.
internal fn Member.work(self) -> F64 { @effort() * @length }

// With one load, stiffness is its force over the distance that its joint gives way in its
// direction. In general, it's the sum of the squared forces over the sum of force times distance.
pub data Stage { stiffness: F64, member_count: Int }

// The members are in the lattice's order. The history begins with the starting lattice, and has one
// more stage for each round.
pub data Frame { members: List<Member>, history: List<Stage> }

// The members are in the lattice's order, and no strut is there twice.
pub spec fn are_in_order(members: [Member]) -> Bool {
  every j in 0..members.size {
    every i in 0..j { members[i].strut < members[j].strut }
  }
}

pub spec fn has_strut(members: [Member], strut: Int) -> Bool {
  any member in members { member.strut == strut }
}

internal fn Frame.has_member_at(self, joint: Int) -> Bool {
  @members.any(member => member.from == joint or member.to == joint)
}

// A frame has settled once this many rounds have pruned nothing and gained less than this fraction.
pub const settling_rounds = 10
const settling_gain = 1e-5

pub fn Frame.is_settled(self) -> Bool {
  if @history.size <= settling_rounds { return false }
  (earlier, latest) = (@history[@history.size - 1 - settling_rounds], @history[@history.size - 1])
  latest.member_count == earlier.member_count
    and latest.stiffness <= earlier.stiffness * (1.0 + settling_gain)
}

// The history ends with the stage of the frame as it is now.
pub spec fn Frame.is_measured(self, lattice: Lattice) -> Bool {
  lattice.has_its_joints()
    and not @history.is_empty()
    and identical(@history.last(), measure(lattice, @members))
}

// Returns none if the stiffness doesn't fit in a float.
pub fn measure(lattice: Lattice, members: [Member]) -> Stage? {
  proved require lattice.has_its_joints()
  claim if result is some(stage) {
    stage.member_count == members.size and 0.0 < stage.stiffness < F64.infinity()
  }

  force = norm(lattice.load_sets.map(loads => {
    norm(lattice.net_forces(loads).map(net => net.x.hypot(net.y)))
  }))

  // The work that the loads do is the sum of each member's squared tension over its stiffness.
  root_of_work =
    norm(members.map(member => { member.effort() * member.length / F64(member.units).sqrt() }))

  stiffness = (force / root_of_work).powi(2)
  if not (stiffness.is_finite() and stiffness > 0.0) { return none }
  Stage { stiffness, member_count: members.size }
}

// The root of the sum of the squares, even where the squares themselves would overflow or vanish.
fn norm(parts: [F64]) -> F64 {
  var total = 0.0
  for part in parts { total = total.hypot(part) }
  total
}
