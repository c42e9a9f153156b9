// What the two ways of pruning share. An unbraced frame is pruned as thinning.stet says, and a
// braced one as clear_out.stet says.
import math
import ./frame { Member }
import ./kinks
import ./lattice { Lattice }
import ./solving { solve_living }

// Any detour may add this fraction of the whole frame's work.
const detour_slack = 1e-4

// Returns the members whose effort is less than `fade_below` of the average. One that doesn't earn
// its units in `to_earn` has faded too, unless it's only short, and works hard.
pub fn faded_members(
  members: [Member],
  budget: Int,
  fade_below: F64,
  to_earn: [Int],
) -> List<Member> {
  proved require to_earn.size == members.size
  claim every faded in result {
    any member in members { identical(member, faded) }
  }

  // An effort is slow to work out, so this doesn't call `Member.work`.
  efforts = members.map(member => member.effort())
  work = List.filled_by(members.size, at => efforts[at] * members[at].length)
  average_effort = math.sum(efforts) / F64(members.size)
  work_per_unit = math.sum(work) / F64(budget)

  var faded = List<Member>()
  for at, member in members {
    limit = if work[at] < work_per_unit * F64(to_earn[at]) { 1.0 } else { fade_below }
    if efforts[at] < limit * average_effort { faded.push(member) }
  }

  faded
}

// When some of the members are removed, their forces take a detour. It's short if it adds no more
// than `ratio` times their own work, plus the slack.
pub type Detours { lattice: read Lattice, members: [Member], ratio: F64 }
  claim @lattice.has_its_joints() and every member in @members { member.is_of(@lattice) }

pub spec fn Detours.strut_count(self) -> Int { @lattice.struts.size }

pub fn Detours.new(lattice: Lattice, members: [Member], ratio: F64) -> Detours {
  proved require lattice.has_its_joints(), every member in members { member.is_of(lattice) }
  claim result.strut_count() == lattice.struts.size

  Detours { lattice, members, ratio }
}

// A thin strut that braces a slight kink in a thick one may be all that saves the frame from huge
// forces elsewhere. The loads would still be supported without it, but barely. Where the kink is
// too slight for the solver to show the whole detour, that counts as a long one.
pub fn Detours.are_short(self, is_alive: [Bool]) -> Bool {
  proved require is_alive.size == @strut_count()

  survivors = solve_living(@lattice, @members, is_alive) else return false
  removed = @members.filter(member => not is_alive[member.strut])
  limit = total_work(@members) * (1.0 + detour_slack) + @ratio * total_work(removed)
  total_work(survivors) <= limit and not kinks.overlooks_more(@lattice, @members, survivors)
}

fn total_work(members: [Member]) -> F64 { math.sum_of(members, member => member.work()) }

// Which struts or joints to try next, out of `count` that are tried in order. Whole runs are tried
// at once, since most can go. Once they've all been tried, the run is empty.
pub type Run { pub readonly start: Size, pub readonly end: Size, pub readonly count: Size }
  where start <= end <= count

pub fn Run.new(count: Size) -> Run { Run { start: 0, end: count, count } }

// A run that was removed is followed by one twice as long. One that wasn't is halved, or is passed
// over if it's only one long.
pub fn Run.next(self, is_removed: Bool) -> Run {
  size = @end - @start
  if is_removed {
    Run { ..self, start: @end, end: min(@end + 2 * size, @count) }
  } else if size == 1 {
    Run { ..self, start: @end, end: min(@end + 1, @count) }
  } else {
    Run { ..self, end: @start + size / 2 }
  }
}
