// Thickens the loaded members of a flat lattice and withers the idle ones, growing a branching
// frame within a fixed amount of material.

pub module

must not panic
must terminate

import ./src/frame as frames
import ./src/growth as growing
import ./src/lattice as lattices
import ./src/solving
import ./src/support

pub type Vector = lattices.Vector
pub type Strut = lattices.Strut
pub type Hold = lattices.Hold
pub type Support = lattices.Support
pub type Load = lattices.Load
pub type Lattice = lattices.Lattice

pub type Frame = frames.Frame
pub type Member = frames.Member
pub type Stage = frames.Stage

pub type Growth = growing.Growth
pub type Fraction = growing.Fraction

pub type Refusal = growing.Refusal
pub type Flaw = lattices.Flaw
pub type Loose = support.Loose

// Grows a frame from `budget` units of material, until it settles or `max_rounds` have passed. A
// strut fades once its effort is less than `fade_below` of the average member's. With `bracing`,
// the frame stays rigid, and that fraction of the budget is spread by length, as the least that
// each member gets. To watch the rounds, use a Growth.
pub fn grow(
  lattice: Lattice,
  budget: Int,
  fade_below: Fraction = growing.default_fade_below,
  max_rounds: Size = 2000,
  bracing: Fraction? = none,
) -> Frame fails Refusal {
  claim if succeeds { result.members.sum(member => member.units) == budget }
  claim if succeeds {
    every member in result.members { member.units >= 1 }
  }

  claim if succeeds { frames.are_in_order(result.members) }
  claim if succeeds {
    every member in result.members { member.is_of(lattice) }
  }

  claim if succeeds {
    solving.are_solved(lattice, result.members) and result.is_measured(lattice)
  }

  claim if succeeds { growing.are_enough(lattice, result.members) }
  claim if succeeds and bracing is not none { growing.are_rigid(lattice, result.members) }
  claim if succeeds { growing.have_least_shares(result.members, budget, bracing) }
  claim if succeeds { result.is_settled() or result.history.size == max_rounds + 1 }

  var growth = Growth(lattice, budget, fade_below, bracing)
  for round in 0..max_rounds {
    invariant identical(growth.lattice(), lattice) and growth.frame.history.size == round + 1

    if growth.frame.is_settled() { break }
    growth.step()
  }

  growth.frame
}
