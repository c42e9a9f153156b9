// Decides whether a set of struts supports the loads. That depends only on the frame's shape, and
// never on how thick its struts are.
import ./lattice { Lattice, Load }
import ./springs { Springs }

// Loads that the frame has to be able to carry with no others on it.
pub type Demand { loads: List<Load> }

// The sets of loads that a lattice can't carry, and all its joints that move freely, both in order.
pub data Loose { load_sets: List<Int>, free_joints: List<Int> }

pub Loose is Shown {
  fn text(self) -> Text {
    "load sets {@load_sets} can't be carried, and joints {@free_joints} move freely"
  }
}

// Makes each load a demand of its own, so that a large one can't hide a small one, and two can't
// prop each other up once the struts to the supports have gone. If the lattice can't carry some of
// a set's loads alone, they may still balance each other, so those make one demand together.
pub fn find_demands(lattice: Lattice) -> List<Demand> fails Loose {
  shape = Springs.of_shape(lattice, List.filled(lattice.struts.size, true))
  var demands = List<Demand>(), failed_sets = List<Int>(), is_free = shape.free_joints()
  for set, loads in lattice.load_sets {
    var balancing = List<Load>()
    for load in loads {
      if shape.yielding_joint([load]) is none {
        demands.push(Demand { loads: [load] })
      } else {
        balancing.push(load)
      }
    }

    if balancing.is_empty() { continue }
    if shape.yielding_joint(balancing) is some(joint) {
      failed_sets.push(set)
      is_free[joint] = true  // A joint that's only just loose may not have counted as free.
    }

    demands.push(Demand { loads: balancing })
  }

  if failed_sets.is_empty() { return demands }
  free_joints = List.filled_by(is_free.size, joint => joint).filter(joint => is_free[joint])
  fail Loose { load_sets: failed_sets, free_joints }
}
