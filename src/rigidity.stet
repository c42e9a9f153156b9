// Decides whether a set of struts is rigid. Like support, that depends only on the frame's shape.
import ./flags { marked }
import ./lattice { Lattice, Load, Vector }
import ./shape { Shape }

const pushes = [Vector { x: 1.0, y: 0.0 }, Vector { x: 0.0, y: 1.0 }]

// Returns the joints at which a living strut ends and that move freely, in order.
pub fn unbraced_joints(lattice: Lattice, is_alive: [Bool]) -> List<Int> {
  proved require lattice.has_its_joints(), is_alive.size == lattice.struts.size
  claim every joint in result { 0 <= joint < lattice.joints.size }

  var is_used = List.filled(lattice.joints.size, false)
  for at, strut in lattice.struts {
    if not is_alive[at] { continue }
    (is_used[strut.from], is_used[strut.to]) = (true, true)
  }

  used = marked(is_used)
  shape = Shape(lattice, is_alive)
  is_free = shape.free_joints()
  free = used.filter(joint => is_free[joint])
  if not free.is_empty() { return free }

  // A joint that's only just loose may not have counted as free, but a load on it would be refused.
  used.filter(joint => {
    pushes.any(force => shape.yielding_joint([Load { joint, force }]) is not none)
  })
}

// The living struts pass the test of rigidity.
pub spec fn is_rigid(lattice: Lattice, is_alive: [Bool]) -> Bool {
  lattice.has_its_joints()
    and is_alive.size == lattice.struts.size
    and if unbraced_joints(lattice, is_alive) returns joints { joints.is_empty() }
}
