// Decides whether a set of struts is rigid. Like support, that depends only on the frame's shape.
import ./flags { are_marked, mark, marked, only_lose }
import ./lattice { Lattice, Load, Vector }
import ./springs { Shape }

const pushes = [Vector { x: 1.0, y: 0.0 }, Vector { x: 0.0, y: 1.0 }]

// Returns the joints at which a living strut ends and that move freely, in order.
pub fn unbraced_joints(lattice: Lattice, is_alive: [Bool]) -> List<Int> {
  proved require lattice.has_its_joints(), is_alive.size == lattice.struts.size
  claim every joint in result { 0 <= joint < lattice.joints.size }

  var is_used = List.filled(lattice.joints.size, false)
  for at, strut in lattice.struts {
    if not is_alive[at] { continue }
    (is_used[strut.from], is_used[strut.to]) = (true, true)
  }

  used = marked(is_used)
  shape = Shape(lattice, is_alive)
  is_free = shape.free_joints()
  free = used.filter(joint => is_free[joint])
  if not free.is_empty() { return free }

  // A joint that's only just loose may not have counted as free, but a load on it would be refused.
  used.filter(joint => {
    pushes.any(force => shape.yielding_joint([Load { joint, force }]) is not none)
  })
}

// Returns the living struts at each joint that has some, and whose struts have all faded. Those
// farthest from what has to be held come first, so that the ones that stay as braces are near it.
pub fn faded_joints(lattice: Lattice, is_alive: [Bool], is_faded: [Bool]) -> List<List<Int>> {
  proved require lattice.has_its_joints(), is_alive.size == lattice.struts.size
  proved require is_faded.size == is_alive.size
  claim every struts in result { are_marked(struts, is_faded) }

  var struts_at = List.filled(lattice.joints.size, List<Int>())
  for at, strut in lattice.struts {
    invariant every struts in struts_at { are_marked(struts, is_alive) }

    if not is_alive[at] { continue }
    struts_at[strut.from].push(at)
    struts_at[strut.to].push(at)
  }

  is_working = struts_at.map(struts => struts.any(strut => not is_faded[strut]))
  held = held_places(lattice, is_working)
  List
    .filled_by(struts_at.size, joint => joint)
    .filter(joint => not (struts_at[joint].is_empty() or is_working[joint]))
    .map(joint => (joint, distance_to_nearest(lattice.joints[joint], held)))
    .sorted_by(((_, distance)) => -distance)
    .map(((joint, _)) => struts_at[joint])
}

// Where the supports, the loads and the working joints are.
fn held_places(lattice: Lattice, is_working: [Bool]) -> List<Vector> {
  proved require lattice.has_its_joints(), is_working.size == lattice.joints.size

  var is_held = copy is_working
  for support in lattice.supports { is_held[support.joint] = true }
  for loads in lattice.load_sets {
    for load in loads { is_held[load.joint] = true }
  }

  marked(is_held).map(joint => lattice.joints[joint])
}

fn distance_to_nearest(place: Vector, others: [Vector]) -> F64 {
  others.map(other => (other - place).length()).min() else F64.infinity()
}

// Takes away the joints that move freely, with their struts, until the rest is rigid. So an idle
// limb goes all at once. Returns none if that would take a strut that hasn't faded.
pub fn rigid_part(lattice: Lattice, is_alive: [Bool], is_faded: [Bool]) -> List<Bool>? {
  proved require lattice.has_its_joints(), is_alive.size == lattice.struts.size
  proved require is_faded.size == is_alive.size
  claim if result is some(left) { left.size == is_alive.size }
  claim if result is some(left) {
    only_lose(left, is_alive, is_faded) and is_rigid(lattice, left)
  }

  // Each pass but the last takes away a joint.
  var left = copy is_alive
  for _ in 0..=lattice.joints.size {
    unbraced = unbraced_joints(lattice, left)
    if unbraced.is_empty() { return left }
    var is_unbraced = List.filled(lattice.joints.size, false)
    mark(edit is_unbraced, unbraced)
    for at, strut in lattice.struts {
      if not (left[at] and (is_unbraced[strut.from] or is_unbraced[strut.to])) { continue }
      if not is_faded[at] { return none }
      left[at] = false
    }
  }

  none
}

// The living struts pass the test of rigidity.
pub spec fn is_rigid(lattice: Lattice, is_alive: [Bool]) -> Bool {
  lattice.has_its_joints()
    and is_alive.size == lattice.struts.size
    and if unbraced_joints(lattice, is_alive) returns joints { joints.is_empty() }
}
