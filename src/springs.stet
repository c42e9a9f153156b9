// Solves a lattice as a system of linear springs.
//
// A frame that carries its loads can still be loose in ways that no load tries, and then its
// equations have no single answer. So each joint is tied to the ground by a tether, a spring far
// too weak to matter beside a strut. Whatever the struts can't carry ends up on the tethers.
import ./band { Entry, Factor }
import ./lattice { Lattice, Load, Strut, Vector, are_on_joints }
import ./ordering { banded_order }

// The square root of a tether's stiffness, as a fraction of that of its joint's stiffest strut. It
// has to be well above a float's rounding, and well below the softest way in which a frame bends.
const usual_tether = 1e-9

// Rounded joints put slight kinks in a frame, which give it softer ways to bend than that. Where
// the usual tethers get in the way of those, the frame is solved again with these. They're too near
// a float's rounding for everyday use.
const fine_tether = 1e-13

// The force that may be left over at a joint, as a fraction of the largest net force, before the
// tensions are corrected again.
const wanted_imbalance = 1e-11

const max_corrections = 6

// If more than this is still left over after the corrections, the fine tethers are tried.
const tolerated_imbalance = 1e-9

// The joint's equations are numbers `column` and `column + 1`, and are divided by `scale`.
type Joint { column: Size, freedom: Vector, scale: F64 }

// `root` is the square root of the spring's stiffness.
type Spring { strut: Size, from: Int, to: Int, direction: Vector, root: F64 }

pub type Springs {
  joints: List<Joint>,
  springs: List<Spring>,
  pub readonly strut_count: Size,
  tether: F64,
  factor: Factor,
}
  claim @factor.column_count() == 2 * @joints.size
  claim every joint in @joints { joint.column + 1 < 2 * @joints.size }
  claim are_between_joints(@springs, @joints.size)
  claim every spring in @springs { spring.strut < @strut_count }

spec fn are_between_joints(springs: [Spring], joint_count: Int) -> Bool {
  every spring in springs {
    0 <= spring.from < joint_count and 0 <= spring.to < joint_count
  }
}

pub fn Springs.joint_count(self) -> Size { @joints.size }

// This is 1 along an axis that the joint may move on, and 0 along one that a support holds.
pub fn Springs.freedom(self, joint: Int) -> Vector {
  proved require 0 <= joint < @joint_count()

  @joints[joint].freedom
}

// A strut's units are its volume, so its stiffness is its units over the square of its length.
pub fn Springs.of_material(lattice: Lattice, units: [Int]) -> Springs {
  proved require lattice.has_its_joints(), units.size == lattice.struts.size
  claim result.joint_count() == lattice.joints.size and result.strut_count == units.size

  assemble(lattice, List.filled_by(units.size, at => F64(units[at]).sqrt() / lattice.length(at)))
}

// Each living strut has the same stiffness.
pub fn Springs.of_shape(lattice: Lattice, is_alive: [Bool]) -> Springs {
  proved require lattice.has_its_joints(), is_alive.size == lattice.struts.size
  claim result.joint_count() == lattice.joints.size

  assemble(lattice, is_alive.map(alive => if alive { 1.0 } else { 0.0 }))
}

fn assemble(lattice: Lattice, roots: [F64]) -> Springs {
  proved require lattice.has_its_joints(), roots.size == lattice.struts.size
  claim result.joint_count() == lattice.joints.size and result.strut_count == roots.size

  var springs = List<Spring>(), stiffest = List.filled(lattice.joints.size, 0.0)
  for strut, root in roots {
    invariant are_between_joints(springs, lattice.joints.size)

    if root == 0.0 { continue }
    (from, to) = (lattice.struts[strut].from, lattice.struts[strut].to)
    springs.push(Spring { strut, from, to, direction: lattice.direction(strut), root })
    for joint in [from, to] { stiffest[joint] = max(stiffest[joint], root) }
  }

  var joints = lattice.freedoms().map(freedom => Joint { column: 0, freedom, scale: 1.0 })
  ends = springs.map(spring => Strut { from: spring.from, to: spring.to })
  for place, joint in banded_order(joints.size, ends) {
    joints[joint].column = 2 * place
    if stiffest[joint] > 0.0 { joints[joint].scale = stiffest[joint] }
  }

  factor = factor_of(joints, springs, usual_tether)
  Springs { joints, springs, strut_count: roots.size, tether: usual_tether, factor }
}

// The same springs, with a pin at each load's joint.
pub fn Springs.pinned_at(self, loads: [Load]) -> Springs {
  proved require are_on_joints(loads, @joint_count())
  claim result.joint_count() == @joint_count()

  joints = with_pins(@joints, loads)
  factor = factor_of(joints, @springs, @tether)
  Springs { joints, springs: @springs, strut_count: @strut_count, tether: @tether, factor }
}

// The same springs, on the fine tethers.
pub fn Springs.finer(self) -> Springs {
  claim result.joint_count() == @joint_count() and result.strut_count == @strut_count

  factor = factor_of(@joints, @springs, fine_tether)
  Springs {
    joints: @joints,
    springs: @springs,
    strut_count: @strut_count,
    tether: fine_tether,
    factor,
  }
}

// Claims call `pinned_at`, so it has to be proved to return. That only works while it and
// `factor_of` leave their loops to helpers.
fn with_pins(take joints: List<Joint>, loads: [Load]) -> List<Joint> {
  proved require are_on_joints(loads, joints.size)
  claim result.size == (old joints).size
  claim every at, joint in result { joint.column == (old joints)[at].column }

  for load in loads { joints[load.joint].freedom = Vector.zero() }
  joints
}

fn factor_of(joints: [Joint], springs: [Spring], tether: F64) -> Factor {
  proved require are_between_joints(springs, joints.size),
    every joint in joints { joint.column + 1 < 2 * joints.size }

  claim result.column_count() == 2 * joints.size

  Factor(2 * joints.size, rows_of(joints, springs), tether)
}

// This is a loop, since the prover can't show that a `map` which builds these lists returns.
fn rows_of(joints: [Joint], springs: [Spring]) -> List<List<Entry>> {
  proved require are_between_joints(springs, joints.size),
    every joint in joints { joint.column + 1 < 2 * joints.size }

  claim every row in result {
    every entry in row { entry.column < 2 * joints.size }
  }

  var rows = List<List<Entry>>()
  for spring in springs {
    pull = spring.direction * spring.root
    rows.push(joints[spring.from].entries(-pull) + joints[spring.to].entries(pull))
  }

  rows
}

fn Joint.entries(self, pull: Vector) -> List<Entry> {
  proved require @column + 1 < 1 << 56
  claim every entry in result { entry.column <= @column + 1 }

  scaled = pull * @freedom / @scale
  [Entry { column: @column, value: scaled.x }, Entry { column: @column + 1, value: scaled.y }]
}

// Returns each strut's tension under the net force on each joint. If the struts can't balance
// those, that's only an attempt, so the caller has to check it.
pub fn Springs.tensions(self, forces: [Vector]) -> List<F64> {
  proved require forces.size == @joint_count()
  claim result.size == @strut_count

  largest = forces.map(force => force.max_abs_component()).max() else 0.0
  if largest == 0.0 { return List.filled(@strut_count, 0.0) }

  relative = forces.map(force => force / largest)
  var best = @attempt(relative)
  if not are_within(best.unbalanced, tolerated_imbalance) {
    finer = @finer().attempt(relative)

    // Large tensions leave that much by rounding alone, and then the first answer is as good.
    if longest(finer.unbalanced) < longest(best.unbalanced) / 10.0 { best = finer }
  }

  best.tensions.map(tension => tension * largest)
}

// Each strut's tension, and the force that those leave over at each joint.
type Attempt { tensions: List<F64>, unbalanced: List<Vector> }

// The forces should be about 1 at most.
fn Springs.attempt(self, forces: [Vector]) -> Attempt {
  proved require forces.size == @joint_count()
  claim result.tensions.size == @strut_count

  var tensions = List.filled(@strut_count, 0.0), unbalanced = copy forces
  for _ in 0..max_corrections {
    // Even a rounding error sends a loose joint a long way on its tether, which would drown the
    // struts' stretches. So the tethers' part is taken out first.
    loose = @tether_forces(unbalanced)
    moves = @displacements(List.filled_by(loose.size, at => unbalanced[at] - loose[at]))
    for spring in @springs {
      stretch = (moves[spring.to] - moves[spring.from]).dot(spring.direction)
      tension = stretch * spring.root * spring.root
      tensions[spring.strut] += tension
      unbalanced[spring.from] += spring.direction * @joints[spring.from].freedom * tension
      unbalanced[spring.to] -= spring.direction * @joints[spring.to].freedom * tension
    }

    if are_within(unbalanced, wanted_imbalance) { break }
  }

  Attempt { tensions, unbalanced }
}

fn longest(forces: [Vector]) -> F64 { forces.map(force => force.length()).max() else 0.0 }

// This is false for a NaN.
pub fn are_within(forces: [Vector], limit: F64) -> Bool {
  forces.all(force => force.length() <= limit)
}

// A slender frame bends far enough to leave a little on its tethers. So the struts are given a
// second try at that, and only what they can't carry at all remains.
pub fn Springs.uncarried(self, forces: [Vector]) -> List<Vector> {
  proved require forces.size == @joint_count()
  claim result.size == @joint_count()

  @tether_forces(@tether_forces(forces))
}

pub fn Springs.tether_forces(self, forces: [Vector]) -> List<Vector> {
  proved require forces.size == @joint_count()
  claim result.size == @joint_count()

  moves = @displacements(forces)
  List.filled_by(moves.size, at => {
    root = @tether * @joints[at].scale
    moves[at] * root * root
  })
}

fn Springs.displacements(self, forces: [Vector]) -> List<Vector> {
  proved require forces.size == @joint_count()
  claim result.size == @joint_count()

  var scaled = List.filled(2 * @joints.size, 0.0)
  for at, joint in @joints {
    scaled[joint.column] = forces[at].x / joint.scale
    scaled[joint.column + 1] = forces[at].y / joint.scale
  }

  solved = @factor.solve(scaled)
  @joints.map(
    joint => Vector { x: solved[joint.column], y: solved[joint.column + 1] } / joint.scale
  )
}
