// Judges which loads a set of struts carries, and which joints move freely. That goes by how much
// of a force is uncarried, as springs.stet puts it.
import random
import ./kinks
import ./lattice { Lattice, Load, Vector, are_on_joints }
import ./springs { Springs, are_within }

// A load is carried if no more than this fraction of it is uncarried at any joint. It has to be
// below the springs' `usual_tether`, or what's let through could pull hard on a run that's only
// kinked by rounding.
const carried_tolerance = 1e-10

// A load is plainly carried if it does at most this much work along each of a shape's motions. One
// that's only just over `carried_tolerance` has less than one chance in a million of that, and the
// chance falls with the cube of what's uncarried.
const plain_tolerance = carried_tolerance / 100.0

// A load is slight if it's less than this fraction of the largest that it stands with.
pub const slight = 1e-6

// A joint is free if more than this is uncarried there when every joint is pushed by about 1.
const free_tolerance = 1e-6

// Answers questions that are only about a frame's shape, so each living strut has the same
// stiffness. Each motion is one in which the joints move without stretching a strut.
pub type Shape { springs: Springs, motions: List<List<Vector>> }
  claim every motion in @motions { motion.size == @springs.joint_count() }

pub spec fn Shape.joint_count(self) -> Int { @springs.joint_count() }

// Pushing all the joints at random stirs every way in which they're free to move. The seed is
// fixed, and there are several pushes in case the motions cancel at a joint in one of them.
pub fn Shape.new(lattice: Lattice, is_alive: [Bool]) -> Shape {
  proved require lattice.has_its_joints(), is_alive.size == lattice.struts.size
  claim result.joint_count() == lattice.joints.size

  springs = Springs.of_shape(lattice, is_alive)
  var rng = random.new(1), motions = List<List<Vector>>()
  for _ in 0..3 {
    pushes = List.filled_by(springs.joint_count(), joint => {
      Vector { x: rng.normal(), y: rng.normal() } * springs.freedom(joint)
    })

    motions.push(springs.uncarried(pushes))
  }

  Shape { springs, motions }
}

// Says of each joint whether it can move without stretching a strut.
pub fn Shape.free_joints(self) -> List<Bool> {
  claim result.size == @joint_count()

  List.filled_by(@springs.joint_count(), joint => {
    @motions.any(motion => motion[joint].length() > free_tolerance)
  })
}

// Returns a joint that gives way under loads that act together, or none if they're carried.
pub fn Shape.yielding_joint(self, loads: [Load]) -> Int? {
  proved require are_on_joints(loads, @joint_count())
  claim if result is some(joint) { 0 <= joint < @joint_count() }

  if loads is [load] and @plainly_carries(load) { return none }
  if most_yielding(@springs, loads) is some(joint) { return joint }

  // Large loads hide what's uncarried of slight ones. But however they balance each other, struts
  // have to take the slight ones to a support or to a larger one's joint, so that's tried
  // separately.
  var largest = @largest_force(loads)
  for _ in loads {
    limit = slight * largest
    lighter = loads.filter(load => @largest_force([load]) < limit)
    largest = @largest_force(lighter)
    if largest == 0.0 { break }
    heavier = loads.filter(load => @largest_force([load]) >= limit)
    if most_yielding(@springs.pinned_at(heavier), lighter) is some(joint) { return joint }
  }

  none
}

// A load is carried if no free motion moves its joint along it. That needs no solving, which
// matters since every load is checked each time that a strut is tried.
fn Shape.plainly_carries(self, load: Load) -> Bool {
  proved require 0 <= load.joint < @joint_count()

  force = load.force * @springs.freedom(load.joint)
  size = force.max_abs_component()
  size == 0.0
    or @motions.all(motion => motion[load.joint].dot(force / size).abs() <= plain_tolerance)
}

pub fn Shape.largest_force(self, loads: [Load]) -> F64 {
  proved require are_on_joints(loads, @joint_count())

  largest_force(@springs, loads)
}

// Returns the joint that gives way most, unless that's negligible beside the largest load.
fn most_yielding(springs: Springs, loads: [Load]) -> Int? {
  proved require are_on_joints(loads, springs.joint_count())
  claim if result is some(joint) { 0 <= joint < springs.joint_count() }

  forces = relative_forces(springs, loads)
  uncarried = springs.uncarried(forces)
  if are_within(uncarried, carried_tolerance) { return none }
  if kinks.carries_past_kinks(springs, forces, uncarried, carried_tolerance) { return none }
  uncarried.find_max_by(force => force.length())
}

// The total force on each joint that no support takes directly, as a fraction of the largest load.
fn relative_forces(springs: Springs, loads: [Load]) -> List<Vector> {
  proved require are_on_joints(loads, springs.joint_count())
  claim result.size == springs.joint_count()

  var forces = List.filled(springs.joint_count(), Vector.zero())
  largest = largest_force(springs, loads)
  if largest == 0.0 { return forces }
  for load in loads {
    forces[load.joint] += load.force * springs.freedom(load.joint) / largest
  }

  forces
}

// The largest part of any load along an axis that its joint is free to move on.
fn largest_force(springs: Springs, loads: [Load]) -> F64 {
  proved require are_on_joints(loads, springs.joint_count())

  loads.map(load => (load.force * springs.freedom(load.joint)).max_abs_component()).max() else 0.0
}
