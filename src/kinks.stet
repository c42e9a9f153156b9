// Deals with the slight kinks that rounding puts in a slanted run of struts.
//
// A kink lets a frame bend more softly than its usual tethers do, so they take some force that the
// struts could carry. In effect the solver overlooks the kink, and takes the run as partly
// straight. Solving again on fine tethers shows what the struts really do. That's only done here,
// in three cases:
// - `better_attempt`, when a frame's tensions leave too much unbalanced.
// - `carries_past_kinks`, when a load is very nearly carried, before it's called unsupported.
// - `overlooks_more`, before pruning that would leave more than a trace unbalanced.
import ./frame { Member }
import ./lattice { Lattice, Vector }
import ./springs { Attempt, Springs, are_within }

// This is too near a float's rounding for everyday use.
const fine_tether = 1e-13

// An attempt is good enough if it leaves no more than this unbalanced.
const tolerated_imbalance = 1e-9

// An attempt on fine tethers has to leave this many times less to be preferred. Large tensions
// leave a lot by rounding alone, and then the first attempt is as good.
const least_improvement = 10.0

// Given an attempt at the forces on the usual tethers, returns that or a better one.
pub fn better_attempt(springs: Springs, forces: [Vector], take usual: Attempt) -> Attempt {
  proved require forces.size == springs.joint_count(), usual.tensions.size == springs.strut_count
  claim result.tensions.size == springs.strut_count

  if are_within(usual.unbalanced, tolerated_imbalance) { return usual }
  fine = springs.with_tether(fine_tether).attempt(forces)
  if longest(fine.unbalanced) < longest(usual.unbalanced) / least_improvement {
    fine
  } else {
    usual
  }
}

fn longest(forces: [Vector]) -> F64 { forces.map(force => force.length()).max() else 0.0 }

// A slight kink leaves up to half of the springs' `usual_tether` times the struts' forces on the
// tethers. So if they take no more than this, the fine tethers decide. It has to be below the
// imbalance that a frame is allowed, in case no solve can find those forces.
const kink_tolerance = 5e-7

// On fine tethers, a load has to be carried with this factor to spare, so that rounding can't pass
// one of which only just too much is uncarried.
const carried_margin = 2.0

// Says whether it's only a slight kink that keeps the struts from carrying the forces to within the
// tolerance. `uncarried` is what they leave on the usual tethers.
pub fn carries_past_kinks(
  springs: Springs,
  forces: [Vector],
  uncarried: [Vector],
  tolerance: F64,
) -> Bool {
  proved require forces.size == springs.joint_count()

  are_within(uncarried, kink_tolerance)
    and are_within(springs.tether_forces(forces), kink_tolerance)
    and are_within(springs.with_tether(fine_tether).uncarried(forces), tolerance / carried_margin)
}

// This fraction of the largest tension is too little to matter, and is well above its rounding.
const negligible = 1e-13

// A solve on fine tethers is only good to a few digits, so what it leaves uncarried is multiplied
// by this before the rest is put down to a kink.
const fine_error_margin = 2.0

// Says whether the members in `after` overlook more force at a kink than those in `before` did.
//
// How straight the solver takes a run to be depends on the struts' units. So a run that loses the
// brace at its kink may seem sound at first, and then give up a little more force in each round.
pub fn overlooks_more(lattice: Lattice, before: [Member], after: [Member]) -> Bool {
  proved require lattice.has_its_joints()
  proved require every member in before { member.is_of(lattice) }
  proved require every member in after { member.is_of(lattice) }

  forces = overlooked(lattice, after)
  if forces.all(force => force <= negligible) { return false }
  for set, earlier in overlooked(lattice, before) {
    if forces[set] > earlier + negligible { return true }
  }

  false
}

// For each set of loads, returns the most unbalanced force at any joint that's uncarried on the
// usual tethers, but not on fine ones. Only a very slight kink could carry that.
fn overlooked(lattice: Lattice, members: [Member]) -> List<F64> {
  proved require lattice.has_its_joints(), every member in members { member.is_of(lattice) }
  claim result.size == lattice.load_sets.size

  directions = members.map(member => lattice.direction(member.strut))
  sets =
    List.filled_by(lattice.load_sets.size, set => unbalanced(lattice, members, directions, set))

  // There's seldom enough unbalanced to be worth a solve.
  if sets.all(forces => are_within(forces, negligible)) { return List.filled(sets.size, 0.0) }

  var is_alive = List.filled(lattice.struts.size, false)
  for member in members { is_alive[member.strut] = true }
  springs = Springs.of_shape(lattice, is_alive)
  finer = springs.with_tether(fine_tether)
  sets.map(forces => {
    (usual, fine) = (springs.uncarried(forces), finer.uncarried(forces))
    on_kinks =
      List.filled_by(usual.size, at => usual[at].length() - fine_error_margin * fine[at].length())
    on_kinks.max() else 0.0
  })
}

// The force that a set of loads leaves unbalanced at each joint, as a fraction of its largest
// tension.
fn unbalanced(lattice: Lattice, members: [Member], directions: [Vector], set: Int) -> List<Vector> {
  proved require lattice.has_its_joints(), every member in members { member.is_of(lattice) }
  proved require directions.size == members.size, 0 <= set < lattice.load_sets.size
  claim result.size == lattice.joints.size

  largest = members.map(member => member.tensions[set].abs()).max() else 0.0
  if largest == 0.0 { return List.filled(lattice.joints.size, Vector.zero()) }

  freedoms = lattice.freedoms()
  var forces = lattice.net_forces(lattice.load_sets[set]).map(force => force / largest)
  for at, member in members {
    pull = directions[at] * (member.tensions[set] / largest)
    forces[member.from] += pull * freedoms[member.from]
    forces[member.to] -= pull * freedoms[member.to]
  }

  forces
}
