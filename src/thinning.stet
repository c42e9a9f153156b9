// Prunes an unbraced frame. In every round, its faded struts are tried one by one, idlest first.
// Each goes unless a load needs it, or its force would take a long detour.
import ./flags { without }
import ./frame { Member }
import ./pruning { Detours, Run, faded_members }
import ./support { Skeleton }

// A detour may add this multiple of the work that's removed.
const detour_ratio = 2.0

// The effort that each strut had when it was last tried. One that was kept isn't tried again until
// that has halved, since each try solves the frame.
pub type Tries { efforts: Map<Int, F64> }

pub fn Tries.new() -> Tries { Tries { efforts: Map() } }

pub fn Tries.record(edit self, tried: [Member]) {
  for member in tried { @efforts[member.strut] = member.effort() }
}

fn Tries.allow(self, member: Member) -> Bool {
  earlier = @efforts.get(member.strut) else return true
  member.effort() < earlier / 2.0
}

// Returns the members to try in this round. The idlest come first, so that where a load needs one
// of several, the best of them is kept.
pub fn due_members(members: [Member], budget: Int, fade_below: F64, tries: Tries) -> List<Member> {
  claim every due in result {
    any member in members { identical(member, due) }
  }

  faded_members(members, budget, fade_below, to_earn: List.filled(members.size, 1))
    .sorted_by(member => member.effort())
    .filter(member => tries.allow(member))
}

// Returns the skeleton without those of the due members that can go.
pub fn pruned(skeleton: Skeleton, members: [Member], due: [Member]) -> Skeleton {
  proved require not skeleton.is_braced
  proved require every member in members { member.is_of(skeleton.lattice) }
  proved require every member in due { member.is_of(skeleton.lattice) }
  claim result.is_part_of(skeleton)

  detours = Detours(skeleton.lattice, members, detour_ratio)
  var left = skeleton
  remove_faded(edit left, due.map(member => member.strut), detours)
  left
}

// Removes each of the faded struts in turn, unless a load needs it or its detour is long.
pub fn remove_faded(edit skeleton: Skeleton, faded: [Int], detours: Detours) {
  proved require not skeleton.is_braced
  proved require detours.strut_count() == skeleton.is_alive.size
  proved require every strut in faded { 0 <= strut < skeleton.is_alive.size }
  claim skeleton.only_lost(old skeleton, faded)

  var run = Run(faded.size)
  while run.start < run.end {
    decreases (run.count - run.start, run.end - run.start)

    left = without(skeleton.is_alive, faded[run.start..run.end])
    can_go = skeleton.would_stand(left) and detours.are_short(left)
    if can_go { skeleton.prune_to(left) }
    run = run.next(is_removed: can_go)
  }
}
