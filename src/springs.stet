// Solves a lattice as a system of linear springs.
//
// A frame that carries its loads can still move freely in ways that no load tries, and then its
// equations have no single answer. So each joint is tied to the ground by a tether, a spring far
// too weak to matter beside a strut. Whatever the struts can't carry ends up on the tethers.
//
// A force on a joint can be left over in three senses:
// - It's *unbalanced* if a given answer's tensions don't cancel it. A better answer may.
// - It's *on the tethers* if they take it in one solve. That has some that the struts could carry.
// - It's *uncarried* if it's still on the tethers after the struts have had a second try.
import ./band { Entry, Factor }
import ./lattice { Lattice, Load, Vector, are_on_joints }
import ./ordering { Neighbors }

// The square root of a tether's stiffness, as a fraction of that of its joint's stiffest strut. It
// has to be well above a float's rounding, and well below the softest way in which a frame bends.
// A slight kink is softer still, which kinks.stet deals with.
const usual_tether = 1e-9

// The tensions are corrected until no more than this is unbalanced at any joint, as a fraction of
// the largest net force.
const wanted_imbalance = 1e-11

const max_corrections = 6

// The joint's equations are numbers `column` and `column + 1`, and are divided by `scale`.
type Joint { column: Size, freedom: Vector, scale: F64 }

// `root` is the square root of the spring's stiffness.
type Spring { strut: Size, from: Int, to: Int, direction: Vector, root: F64 }

pub type Springs {
  joints: List<Joint>,
  springs: List<Spring>,
  pub readonly strut_count: Size,
  tether: F64,
  factor: Factor,
}
  claim @factor.column_count() == 2 * @joints.size
  claim every joint in @joints { joint.column + 1 < 2 * @joints.size }
  claim are_between_joints(@springs, @joints.size)
  claim every spring in @springs { spring.strut < @strut_count }

spec fn are_between_joints(springs: [Spring], joint_count: Int) -> Bool {
  every spring in springs {
    0 <= spring.from < joint_count and 0 <= spring.to < joint_count
  }
}

pub fn Springs.joint_count(self) -> Size { @joints.size }

// This is 1 along an axis that the joint may move on, and 0 along one that a support holds.
pub fn Springs.freedom(self, joint: Int) -> Vector {
  proved require 0 <= joint < @joint_count()

  @joints[joint].freedom
}

// A strut's units are its volume, so its stiffness is its units over the square of its length.
pub fn Springs.of_material(lattice: Lattice, units: [Int]) -> Springs {
  proved require lattice.has_its_joints(), units.size == lattice.struts.size
  claim result.joint_count() == lattice.joints.size and result.strut_count == units.size

  assemble(lattice, List.filled_by(units.size, at => F64(units[at]).sqrt() / lattice.length(at)))
}

// Each living strut has the same stiffness.
pub fn Springs.of_shape(lattice: Lattice, is_alive: [Bool]) -> Springs {
  proved require lattice.has_its_joints(), is_alive.size == lattice.struts.size
  claim result.joint_count() == lattice.joints.size

  assemble(lattice, is_alive.map(alive => if alive { 1.0 } else { 0.0 }))
}

fn assemble(lattice: Lattice, roots: [F64]) -> Springs {
  proved require lattice.has_its_joints(), roots.size == lattice.struts.size
  claim result.joint_count() == lattice.joints.size and result.strut_count == roots.size

  var springs = List<Spring>(), stiffest = List.filled(lattice.joints.size, 0.0)
  var neighbors = Neighbors(lattice.joints.size)
  for strut, root in roots {
    invariant are_between_joints(springs, lattice.joints.size)

    if root == 0.0 { continue }
    (from, to) = (lattice.struts[strut].from, lattice.struts[strut].to)
    springs.push(Spring { strut, from, to, direction: lattice.direction(strut), root })
    neighbors.join(from, to)
    for joint in [from, to] { stiffest[joint] = max(stiffest[joint], root) }
  }

  var joints = lattice.freedoms().map(freedom => Joint { column: 0, freedom, scale: 1.0 })
  for place, joint in neighbors.banded_order() {
    joints[joint].column = 2 * place
    if stiffest[joint] > 0.0 { joints[joint].scale = stiffest[joint] }
  }

  factor = factor_of(joints, springs, usual_tether)
  Springs { joints, springs, strut_count: roots.size, tether: usual_tether, factor }
}

// The same springs, with a pin at each load's joint.
pub fn Springs.pinned_at(self, loads: [Load]) -> Springs {
  proved require are_on_joints(loads, @joint_count())
  claim result.joint_count() == @joint_count()

  joints = with_pins(@joints, loads)
  factor = factor_of(joints, @springs, @tether)
  Springs { joints, springs: @springs, strut_count: @strut_count, tether: @tether, factor }
}

// The same springs, on other tethers.
pub fn Springs.with_tether(self, tether: F64) -> Springs {
  claim result.joint_count() == @joint_count() and result.strut_count == @strut_count

  factor = factor_of(@joints, @springs, tether)
  Springs { joints: @joints, springs: @springs, strut_count: @strut_count, tether, factor }
}

// Claims call `pinned_at`, so it has to be proved to return. That only works while it and
// `factor_of` leave their loops to helpers.
fn with_pins(take joints: List<Joint>, loads: [Load]) -> List<Joint> {
  proved require are_on_joints(loads, joints.size)
  claim result.size == (old joints).size
  claim every at, joint in result { joint.column == (old joints)[at].column }

  for load in loads { joints[load.joint].freedom = Vector.zero() }
  joints
}

fn factor_of(joints: [Joint], springs: [Spring], tether: F64) -> Factor {
  proved require are_between_joints(springs, joints.size),
    every joint in joints { joint.column + 1 < 2 * joints.size }

  claim result.column_count() == 2 * joints.size

  Factor(2 * joints.size, rows_of(joints, springs), tether)
}

// This is a loop, since the prover can't show that a `map` which builds these lists returns.
fn rows_of(joints: [Joint], springs: [Spring]) -> List<List<Entry>> {
  proved require are_between_joints(springs, joints.size),
    every joint in joints { joint.column + 1 < 2 * joints.size }

  claim every row in result {
    every entry in row { entry.column < 2 * joints.size }
  }

  var rows = List<List<Entry>>()
  for spring in springs {
    pull = spring.direction * spring.root
    rows.push(joints[spring.from].entries(-pull) + joints[spring.to].entries(pull))
  }

  rows
}

fn Joint.entries(self, pull: Vector) -> List<Entry> {
  proved require @column + 1 < 1 << 56
  claim every entry in result { entry.column <= @column + 1 }

  scaled = pull * @freedom / @scale
  [Entry { column: @column, value: scaled.x }, Entry { column: @column + 1, value: scaled.y }]
}

// Each strut's tension, and the force that those leave unbalanced at each joint.
pub data Attempt { tensions: List<F64>, unbalanced: List<Vector> }

// Tries to balance the net force on each joint. Those should be about 1 at most.
pub fn Springs.attempt(self, forces: [Vector]) -> Attempt {
  proved require forces.size == @joint_count()
  claim result.tensions.size == @strut_count

  var tensions = List.filled(@strut_count, 0.0), unbalanced = copy forces
  for _ in 0..max_corrections {
    // Even a rounding error sends a free joint a long way on its tether, which would drown the
    // struts' stretches. So the tethers' part is taken out first.
    on_tethers = @tether_forces(unbalanced)
    on_struts = List.filled_by(on_tethers.size, at => unbalanced[at] - on_tethers[at])
    moves = @displacements(on_struts)
    for spring in @springs {
      stretch = (moves[spring.to] - moves[spring.from]).dot(spring.direction)
      tension = stretch * spring.root * spring.root
      tensions[spring.strut] += tension
      unbalanced[spring.from] += spring.direction * @joints[spring.from].freedom * tension
      unbalanced[spring.to] -= spring.direction * @joints[spring.to].freedom * tension
    }

    if are_within(unbalanced, wanted_imbalance) { break }
  }

  Attempt { tensions, unbalanced }
}

// This is false for a NaN.
pub fn are_within(forces: [Vector], limit: F64) -> Bool {
  forces.all(force => force.length() <= limit)
}

// A slender frame bends far enough to leave a little on its tethers. So the struts are given a
// second try at that, and only what they can't carry at all remains.
pub fn Springs.uncarried(self, forces: [Vector]) -> List<Vector> {
  proved require forces.size == @joint_count()
  claim result.size == @joint_count()

  @tether_forces(@tether_forces(forces))
}

// Returns the part of each force that ends up on the tethers.
pub fn Springs.tether_forces(self, forces: [Vector]) -> List<Vector> {
  proved require forces.size == @joint_count()
  claim result.size == @joint_count()

  moves = @displacements(forces)
  List.filled_by(moves.size, at => {
    root = @tether * @joints[at].scale
    moves[at] * root * root
  })
}

fn Springs.displacements(self, forces: [Vector]) -> List<Vector> {
  proved require forces.size == @joint_count()
  claim result.size == @joint_count()

  var scaled = List.filled(2 * @joints.size, 0.0)
  for at, joint in @joints {
    scaled[joint.column] = forces[at].x / joint.scale
    scaled[joint.column + 1] = forces[at].y / joint.scale
  }

  solved = @factor.solve(scaled)
  @joints.map(
    joint => Vector { x: solved[joint.column], y: solved[joint.column + 1] } / joint.scale
  )
}
