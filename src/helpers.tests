// Ways to read, prune, settle and check a frame that several tests share.
import ./frame { Frame }
import ./growth { Growth }
import ./lattice { Lattice }
import ./model
import ./pruning { Detours }
import ./support { Skeleton }
import ./thinning

pub fn struts_of(frame: Frame) -> List<Int> { frame.members.map(member => member.strut) }

// Each member's strut number and units.
pub fn shares(frame: Frame) -> List<(Int, Int)> {
  frame.members.map(member => (member.strut, member.units))
}

// Each member's tension under the first set of loads.
pub fn tensions(frame: Frame) -> List<F64> { frame.members.map(member => member.tensions[0]) }

pub fn last_stiffness(frame: Frame) -> F64 { frame.history[frame.history.size - 1].stiffness }

// The units of each of the lattice's struts, which are 0 if it has gone.
pub fn units_of(lattice: Lattice, frame: Frame) -> List<Int> {
  var units = lattice.struts.map(_ => 0)
  for member in frame.members { units[member.strut] = member.units }
  units
}

// Says of each of the lattice's struts whether it's still there.
pub fn presence(lattice: Lattice, frame: Frame) -> List<Bool> {
  units_of(lattice, frame).map(units => units > 0)
}

// The frame has to settle within the rounds that `grow` allows by default.
pub fn settle(edit growth: Growth) {
  while not growth.frame.is_settled() {
    expect growth.frame.history.size <= 2000
    growth.step()
  }
}

// The frame's stiffness and tensions have to be what the textbook gives for its units.
pub fn check_by_textbook(lattice: Lattice, frame: Frame) {
  units = units_of(lattice, frame)
  expect (last_stiffness(frame) / model.stiffness(lattice, units)).is_near(1.0, 1e-6)
  for set, loads in lattice.load_sets {
    expected = model.tensions(lattice, units, loads)
    for member in frame.members {
      expect member.tensions[set].is_near(expected[member.strut], 1e-6)
    }
  }
}

// Finds every detour short, since it knows of no members. That leaves the shape alone to decide
// what's pruned.
pub fn no_detours(lattice: Lattice) -> Detours { Detours(lattice, [], 0.0) }

pub fn thin_by_shape(edit skeleton: Skeleton, faded: [Int]) {
  lattice = copy skeleton.lattice
  thinning.remove_faded(edit skeleton, faded, no_detours(lattice))
}
