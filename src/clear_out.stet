// Prunes a braced frame, in a clear-out every tenth round. Its faded joints are tried first,
// farthest from the work first. If none can go, its faded struts are tried, longest first. Each
// goes unless a load needs it, it's needed as a brace, or its force would take a long detour.
import ./flags { are_marked, mark, marked, without }
import ./frame { Frame, Member, settling_rounds }
import ./lattice { Lattice, Vector }
import ./material
import ./pruning { Detours, Run, faded_members }
import ./rigidity { is_rigid, unbraced_joints }
import ./support { Skeleton }

// A detour may add this multiple of the work that's removed. A clear-out takes many lightly loaded
// members at once, so it allows less than thinning does.
const detour_ratio = 0.5

// Says whether the frame's next round is a clear-out. They're as far apart as they can be while a
// frame still has one before it settles. If its joints went as each one faded, they'd leave a lace
// of holes, and every joint that was left would be needed to hold that rigid.
fn is_due(frame: Frame) -> Bool { frame.history.size % settling_rounds == 0 }

// Returns what's left of the skeleton after the frame's next round.
pub fn pruned(
  skeleton: Skeleton,
  frame: Frame,
  budget: Int,
  fade_below: F64,
  bracing: F64,
) -> Skeleton {
  proved require budget >= 1, every member in frame.members { member.is_of(skeleton.lattice) }
  claim result.is_part_of(skeleton)

  if not is_due(frame) { return skeleton }

  // A brace's least share keeps it working a little, so it may never fade in the usual way.
  to_earn = material.least_shares(budget, frame.members.map(member => member.length), bracing)

  // The longest go first, so that the braces stay close. Equal lengths are left in the lattice's
  // order, so that the braces tend to stay on one side.
  faded =
    faded_members(frame.members, budget, fade_below, to_earn).sorted_by(member => -member.length)

  detours = Detours(skeleton.lattice, frame.members, detour_ratio)
  var left = skeleton
  remove_faded(edit left, faded.map(member => member.strut), detours)
  left
}

// Removes the faded joints that can go, or if none can, each of the faded struts that can. A joint
// can only go while there are struts to spare that brace the rest, which is why those wait.
fn remove_faded(edit skeleton: Skeleton, faded: [Int], detours: Detours) {
  proved require detours.strut_count() == skeleton.is_alive.size
  proved require every strut in faded { 0 <= strut < skeleton.is_alive.size }
  claim skeleton.only_lost(old skeleton, faded)

  was_alive = skeleton.is_alive
  var is_faded = List.filled(was_alive.size, false)
  mark(edit is_faded, faded)
  joints = faded_joints(skeleton.lattice, was_alive, is_faded)
  try_in_turn(edit skeleton, joints, is_faded, detours)
  if skeleton.is_alive != was_alive { return }

  var singles = List<List<Int>>()
  for strut in faded { singles.push([strut]) }
  try_in_turn(edit skeleton, singles, is_faded, detours)
}

// Removes each group of struts in turn, with any faded joints that it leaves free to move, unless
// what's left wouldn't stand, or its detours are long.
fn try_in_turn(edit skeleton: Skeleton, groups: [List<Int>], is_faded: [Bool], detours: Detours) {
  proved require is_faded.size == skeleton.is_alive.size == detours.strut_count()
  proved require every struts in groups { are_marked(struts, is_faded) }
  claim skeleton.is_part_of(old skeleton)
  claim only_lose(skeleton.is_alive, old skeleton.is_alive, is_faded)

  var run = Run(groups.size)
  while run.start < run.end {
    invariant run.count == groups.size and skeleton.is_part_of(old skeleton)
    invariant only_lose(skeleton.is_alive, old skeleton.is_alive, is_faded)
    decreases (run.count - run.start, run.end - run.start)

    struts = groups[run.start..run.end].flat_map(group => group)
    rigid = rigid_part(skeleton.lattice, without(skeleton.is_alive, struts), is_faded)
    if rigid is some(left) and skeleton.would_stand(left) and detours.are_short(left) {
      skeleton.prune_to(left)
      run = run.next(is_removed: true)
    } else {
      run = run.next(is_removed: false)
    }
  }
}

// Takes away the joints that move freely, with their struts, until the rest is rigid. So an idle
// limb goes all at once. Returns none if that would take a strut that hasn't faded.
fn rigid_part(lattice: Lattice, is_alive: [Bool], is_faded: [Bool]) -> List<Bool>? {
  proved require lattice.has_its_joints(), is_alive.size == lattice.struts.size
  proved require is_faded.size == is_alive.size
  claim if result is some(left) { left.size == is_alive.size }
  claim if result is some(left) {
    only_lose(left, is_alive, is_faded) and is_rigid(lattice, left)
  }

  // Each pass but the last takes away a joint.
  var left = copy is_alive
  for _ in 0..=lattice.joints.size {
    unbraced = unbraced_joints(lattice, left)
    if unbraced.is_empty() { return left }
    var is_unbraced = List.filled(lattice.joints.size, false)
    mark(edit is_unbraced, unbraced)
    for at, strut in lattice.struts {
      if not (left[at] and (is_unbraced[strut.from] or is_unbraced[strut.to])) { continue }
      if not is_faded[at] { return none }
      left[at] = false
    }
  }

  none
}

// Returns the living struts at each joint that has some, and whose struts have all faded. Those
// farthest from what has to be held come first, so that the ones that stay as braces are near it.
fn faded_joints(lattice: Lattice, is_alive: [Bool], is_faded: [Bool]) -> List<List<Int>> {
  proved require lattice.has_its_joints(), is_alive.size == lattice.struts.size
  proved require is_faded.size == is_alive.size
  claim every struts in result { are_marked(struts, is_faded) }

  var struts_at = List.filled(lattice.joints.size, List<Int>())
  for at, strut in lattice.struts {
    invariant every struts in struts_at { are_marked(struts, is_alive) }

    if not is_alive[at] { continue }
    struts_at[strut.from].push(at)
    struts_at[strut.to].push(at)
  }

  is_working = struts_at.map(struts => struts.any(strut => not is_faded[strut]))
  held = held_places(lattice, is_working)
  List
    .filled_by(struts_at.size, joint => joint)
    .filter(joint => not (struts_at[joint].is_empty() or is_working[joint]))
    .map(joint => (joint, distance_to_nearest(lattice.joints[joint], held)))
    .sorted_by(((_, distance)) => -distance)
    .map(((joint, _)) => struts_at[joint])
}

// Where the supports, the loads and the working joints are.
fn held_places(lattice: Lattice, is_working: [Bool]) -> List<Vector> {
  proved require lattice.has_its_joints(), is_working.size == lattice.joints.size

  var is_held = copy is_working
  for support in lattice.supports { is_held[support.joint] = true }
  for loads in lattice.load_sets {
    for load in loads { is_held[load.joint] = true }
  }

  marked(is_held).map(joint => lattice.joints[joint])
}

fn distance_to_nearest(place: Vector, others: [Vector]) -> F64 {
  others.map(other => (other - place).length()).min() else F64.infinity()
}

// The struts that are left are those that were alive, less some that have faded.
spec fn only_lose(left: [Bool], was_alive: [Bool], is_faded: [Bool]) -> Bool {
  left.size == was_alive.size == is_faded.size
    and every strut, alive in left { alive == was_alive[strut] or (not alive and is_faded[strut]) }
}
