// Grows a frame a round at a time. Each round prunes the struts that have faded, shares the budget
// among the rest by how hard they worked, and solves the new frame.
import math
import ./frame { Frame, Member, measure, solve_members }
import ./lattice { Flaw, Lattice }
import ./material
import ./support { Loose, Skeleton }

pub type Refusal =
  | flawed(Flaw)
  | loose(Loose)
  | nothing_to_carry
  | budget_too_small(Int)  // This is the least budget that would do.
  | beyond_precision

pub Refusal is Shown {
  fn text(self) -> Text {
    match self {
      :flawed(flaw) => flaw.text()
      :loose(loose) => loose.text()
      :nothing_to_carry => "no load strains any strut, so there's nothing to grow toward"
      :budget_too_small(least) => "the budget has to be at least {least}, a unit for each strut"
      :beyond_precision => "the lengths or loads are too extreme to solve accurately"
    }
  }
}

pub type Fraction = F64 where 0.0 <= it <= 1.0

pub const default_fade_below = 0.02

pub type Growth {
  pub readonly budget: Int,
  pub readonly frame: Frame,
  skeleton: Skeleton,
  fade_below: Fraction,
}
  claim spends_exactly(@frame.members, @budget)

pub spec fn spends_exactly(members: [Member], budget: Int) -> Bool {
  members.sum(member => member.units) == budget and every member in members { member.units >= 1 }
}

// Starts with every strut equally thick. A strut will fade once its effort is less than
// `fade_below` of the average member's.
pub fn Growth.new(
  lattice: Lattice,
  budget: Int,
  fade_below: Fraction = default_fade_below,
) -> Growth fails Refusal {
  claim if succeeds { result.budget == budget and result.frame.history.size == 1 }

  if lattice.first_flaw() is some(flaw) { fail :flawed(flaw) }
  bids = List.filled_by(lattice.struts.size, strut => Bid { strut, work: lattice.length(strut) })
  if not bids.all(bid => bid.work.is_finite()) { fail :beyond_precision }
  skeleton = Skeleton(lattice) catch loose { fail :loose(loose) }
  if not has_work(lattice) { fail :nothing_to_carry }
  if budget < lattice.struts.size { fail :budget_too_small(lattice.struts.size) }

  members = build(lattice, budget, bids)
  stage = measure(lattice, members) else fail :beyond_precision
  Growth { budget, frame: Frame { members, history: [stage] }, skeleton, fade_below }
}

fn has_work(lattice: Lattice) -> Bool {
  not lattice.struts.is_empty() and lattice.load_sets.any(loads => {
    lattice.net_forces(loads).any(force => force.max_abs_component() > 0.0)
  })
}

// Grows for one round. It can only fail with `:beyond_precision`, and then nothing has changed.
pub fn Growth.step(edit self) fails Refusal {
  claim @budget == old @budget
  claim if fails { identical(self, old self) }
  claim if succeeds { @frame.history.size == old @frame.history.size + 1 }

  var skeleton = @skeleton
  skeleton.prune(faded_struts(@frame.members, @budget, @fade_below))
  survivors = @frame.members.filter(member => skeleton.is_alive[member.strut])
  bids = survivors.map(member => Bid { strut: member.strut, work: work_of(member) })
  members = build(skeleton.lattice, @budget, bids)
  stage = measure(skeleton.lattice, members) else fail :beyond_precision

  @skeleton = skeleton
  @frame.members = members
  @frame.history.push(stage)
}

// Volumes in proportion to this strain every member equally, which is the stiffest way to carry the
// present forces.
fn work_of(member: Member) -> F64 { member.effort() * member.length }

// Returns the struts that have faded, idlest first, so that where a load needs one of several, the
// best of them is kept.
fn faded_struts(members: [Member], budget: Int, fade_below: Fraction) -> List<Int> {
  average_effort = math.sum_of(members, member => member.effort()) / F64(members.size)
  work_per_unit = math.sum_of(members, work_of) / F64(budget)
  faded = members.filter(member => {
    // A strut that doesn't earn a unit has faded too, unless it's only short, and works hard.
    limit = if work_of(member) < work_per_unit { 1.0 } else { fade_below }
    member.effort() < limit * average_effort
  })

  faded.sorted_by(member => member.effort()).map(member => member.strut)
}

// A strut's call on the budget.
type Bid { strut: Int, work: F64 }

fn build(lattice: Lattice, budget: Int, bids: [Bid]) -> List<Member> fails Refusal {
  claim if succeeds { spends_exactly(result, budget) }

  rising = bids.sorted_by(bid => bid.work)
  if not 0.0 < math.sum_of(rising, bid => bid.work) < F64.infinity() { fail :beyond_precision }
  units = material.share_out(budget, rising.map(bid => bid.work))
  members = solve_members(lattice, rising.map(bid => bid.strut), units) else fail :beyond_precision
  members.sorted_by(member => member.strut)
}
