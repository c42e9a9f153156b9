// Grows a frame a round at a time. Each round prunes the struts that have faded, shares the budget
// among the rest by how hard they worked, and solves the new frame.
import math
import ./clear_out
import ./frame { Frame, Member, are_in_order, has_strut, measure }
import ./lattice { Flaw, Lattice }
import ./material
import ./rigidity { is_rigid }
import ./solving { are_solved, solve_living, solve_members }
import ./support { Loose, NotRigid, Skeleton, supports_every_load }
import ./thinning { Tries }

pub type Refusal =
  | flawed(Flaw)
  | loose(Loose)
  | nothing_to_carry
  | budget_too_small(Int)  // This is the least budget that would do.
  | beyond_precision
  | not_rigid(List<Int>)  // These joints have struts and move freely. They're in order.
  // These refuse a cut, and begin with its strut number. The rest is what the cut would have done.
  | not_a_member(Int)
  | needed_by_loads(Int, Loose)
  | needed_as_brace(Int, List<Int>)

pub Refusal is Shown {
  fn text(self) -> Text {
    match self {
      :flawed(flaw) => flaw.text()
      :loose(loose) => loose.text()
      :nothing_to_carry => "no load strains any strut, so there's nothing to grow toward"
      :budget_too_small(least) => "the budget has to be at least {least}, a unit for each strut"
      :beyond_precision => "the lengths or loads are too extreme to solve accurately"
      :not_rigid(joints) => "the lattice can't be braced, since joints {joints} move freely"
      :not_a_member(strut) => "strut {strut} can't be cut, since it isn't a member of the frame"
      :needed_by_loads(strut, loose) => "strut {strut} can't be cut, since without it {loose}"
      :needed_as_brace(strut, joints) => "strut {strut} can't be cut from a braced frame, since without it joints {joints} move freely"
    }
  }
}

pub type Fraction = F64 where 0.0 <= it <= 1.0

pub const default_fade_below = 0.02

pub type Growth {
  pub readonly budget: Int,
  pub readonly bracing: Fraction?,
  pub readonly frame: Frame,
  skeleton: Skeleton,
  fade_below: Fraction,
  tries: Tries = Tries(),  // Only an unbraced growth records any.
}
  claim material.spend(@frame.members.map(member => member.units), @budget)
  claim every member in @frame.members { member.is_of(@skeleton.lattice) }
  claim are_in_order(@frame.members)
  claim are_solved(@skeleton.lattice, @frame.members)
  claim @frame.is_measured(@skeleton.lattice)
  // The frame has just the struts that the loads were found to be supported by.
  claim every strut, alive in @skeleton.is_alive { alive == has_strut(@frame.members, strut) }
  claim are_enough(@skeleton.lattice, @frame.members)
  claim @skeleton.is_braced == (@bracing is not none)
  claim if @bracing is not none { are_rigid(@skeleton.lattice, @frame.members) }
  claim have_least_shares(@frame.members, @budget, @bracing)
  // A round or a cut leaves what the user gave alone, and adds one stage to the history. One that
  // fails changes nothing.
  claim every method {
    @budget == old @budget and identical(@lattice(), (old self).lattice())
  }
  claim every method { identical(@bracing, old @bracing) }
  claim every method {
    if succeeds { @frame.history.size == old @frame.history.size + 1 }
  }
  claim every method {
    identical(@frame.history[..old @frame.history.size], old @frame.history)
  }
  claim every method {
    if fails { identical(self, old self) }
  }

// The rule about support holds of the members' struts.
pub spec fn are_enough(lattice: Lattice, members: [Member]) -> Bool {
  supports_every_load(lattice, presence(members, lattice.struts.size))
}

// No joint at which a member ends moves freely.
pub spec fn are_rigid(lattice: Lattice, members: [Member]) -> Bool {
  is_rigid(lattice, presence(members, lattice.struts.size))
}

// If there's bracing, each member has its least share, where the budget allows.
pub spec fn have_least_shares(members: [Member], budget: Int, bracing: Fraction?) -> Bool {
  (shares, lengths) = (members.map(member => member.units), members.map(member => member.length))
  if bracing is some(fraction) {
    material.give_least_shares(shares, budget, lengths, fraction)
  }
}

spec fn presence(members: [Member], strut_count: Int) -> [Bool] {
  range_list(0, strut_count).map(strut => has_strut(members, strut))
}

// The lattice that the frame is grown from.
pub spec fn Growth.lattice(self) -> Lattice { @skeleton.lattice }

// Starts with every strut equally thick. A strut will fade once its effort is less than
// `fade_below` of the average member's. With `bracing`, the frame stays rigid, and that fraction of
// the budget is spread by length, as the least that each member gets.
pub fn Growth.new(
  lattice: Lattice,
  budget: Int,
  fade_below: Fraction = default_fade_below,
  bracing: Fraction? = none,
) -> Growth fails Refusal {
  claim if succeeds { result.budget == budget and result.frame.history.size == 1 }
  claim if fails :loose(loose) {
    not loose.load_sets.is_empty()
      and not loose.free_joints.is_empty()
      and not supports_every_load(lattice, List.filled(lattice.struts.size, true))
  }

  claim if fails :not_rigid(joints) {
    bracing is not none
      and budget >= lattice.struts.size
      and supports_every_load(lattice, List.filled(lattice.struts.size, true))
      and not joints.is_empty()
      and not is_rigid(lattice, List.filled(lattice.struts.size, true))
  }

  claim if succeeds {
    identical(result.lattice(), lattice) and identical(result.bracing, bracing)
  }

  claim if succeeds {
    every strut in 0..lattice.struts.size { has_strut(result.frame.members, strut) }
  }

  if lattice.first_flaw() is some(flaw) { fail :flawed(flaw) }
  struts = List.filled_by(lattice.struts.size, strut => strut)
  lengths = struts.map(strut => lattice.length(strut))
  if not lengths.all(length => length.is_finite()) { fail :beyond_precision }
  var skeleton = Skeleton(lattice) catch loose { fail :loose(loose) }
  if not has_work(lattice) { fail :nothing_to_carry }
  if budget < lattice.struts.size { fail :budget_too_small(lattice.struts.size) }
  if bracing is not none {
    skeleton.brace() catch refused { fail :not_rigid(refused.free_joints) }
  }

  members = build(lattice, budget, bracing, struts, lengths)
  stage = measure(lattice, members) else fail :beyond_precision
  Growth { budget, bracing, frame: Frame { members, history: [stage] }, skeleton, fade_below }
}

fn has_work(lattice: Lattice) -> Bool {
  proved require lattice.has_its_joints()

  not lattice.struts.is_empty() and lattice.load_sets.any(loads => {
    lattice.net_forces(loads).any(force => force.max_abs_component() > 0.0)
  })
}

// Grows for one round. It can only fail with `:beyond_precision`, and then nothing has changed.
pub fn Growth.step(edit self) fails Refusal {
  claim if fails { fails :beyond_precision }

  // A strut that has been pruned never comes back.
  claim every member in @frame.members { has_strut(old @frame.members, member.strut) }

  if @bracing is some(fraction) {
    @regrow(clear_out.pruned(@skeleton, @frame, @budget, @fade_below, fraction))
  } else {
    due = thinning.due_members(@frame.members, @budget, @fade_below, @tries)
    @regrow(thinning.pruned(@skeleton, @frame.members, due))
    @tries.record(due)
  }
}

// Takes out the member with this strut number for good, and shares out the budget among the others.
// That counts as a round. It's refused if there's no such member, if a load needs it, or if a
// braced frame wouldn't be rigid without it, and then nothing has changed.
pub fn Growth.cut(edit self, strut: Int) fails Refusal {
  // That member has gone, the others are all still there, and none has come back.
  claim if succeeds {
    every other: Int {
      has_strut(@frame.members, other) == (other != strut and has_strut(old @frame.members, other))
    }
  }

  claim (fails :not_a_member(_)) == not has_strut(old @frame.members, strut)
  claim if fails :not_a_member(number) { number == strut }
  claim if fails :needed_by_loads(number, _) { number == strut }
  claim if fails :needed_as_brace(number, joints) {
    number == strut and @bracing is not none and not joints.is_empty()
  }

  if not @frame.members.any(member => member.strut == strut) { fail :not_a_member(strut) }
  var skeleton = @skeleton
  skeleton.cut(strut) catch refused {
    match refused {
      Loose(loose) => {
        // A joint that has lost all its struts is free too, but that's no reason for the refusal.
        free_joints = loose.free_joints.filter(joint => @frame.has_member_at(joint))
        fail :needed_by_loads(strut, Loose { ..loose, free_joints })
      }
      NotRigid(floppy) => fail :needed_as_brace(strut, floppy.free_joints)
    }
  }

  @regrow(skeleton)
}

// Ends a round with just the struts that are alive in `skeleton`. The budget is shared out by the
// forces that those would carry with their present units, and the new frame is solved.
fn Growth.regrow(edit self, take skeleton: Skeleton) fails Refusal {
  proved require identical(skeleton.lattice, @skeleton.lattice)
  proved require skeleton.is_braced == @skeleton.is_braced
  proved require every strut, alive in skeleton.is_alive { not alive or @skeleton.is_alive[strut] }

  claim if fails { fails :beyond_precision }
  claim if succeeds { @skeleton.is_alive == (old skeleton).is_alive }

  survivors =
    solve_living(skeleton.lattice, @frame.members, skeleton.is_alive) else fail :beyond_precision
  struts = survivors.map(member => member.strut)
  work = survivors.map(member => member.work())
  members = build(skeleton.lattice, @budget, @bracing, struts, work)
  stage = measure(skeleton.lattice, members) else fail :beyond_precision

  // This carries the skeleton's rules about support and rigidity over to the members.
  prove presence(members, skeleton.lattice.struts.size) == skeleton.is_alive

  @skeleton = skeleton
  @frame.members = members
  @frame.history.push(stage)
}

// Makes a member of each strut, with its share of the budget.
fn build(
  lattice: Lattice,
  budget: Int,
  bracing: Fraction?,
  struts: [Int],
  work: [F64],
) -> List<Member> fails Refusal {
  proved require lattice.has_its_joints(), work.size == struts.size <= budget
  proved require every strut in struts { 0 <= strut < lattice.struts.size }

  claim if succeeds {
    material.spend(result.map(member => member.units), budget) and are_solved(lattice, result)
  }

  claim if succeeds { have_least_shares(result, budget, bracing) }
  claim if succeeds { result.map(member => member.strut) == struts }
  claim if succeeds {
    every member in result { member.is_of(lattice) }
  }

  if not 0.0 < math.sum(work) < F64.infinity() { fail :beyond_precision }
  shares = if bracing is some(fraction) {
    material.share_braced(budget, work, struts.map(strut => lattice.length(strut)), fraction)
  } else {
    material.share_out(budget, work)
  }

  units = shares else fail :beyond_precision
  solve_members(lattice, struts, units) else fail :beyond_precision
}
