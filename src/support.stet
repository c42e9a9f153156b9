// Decides whether a set of struts supports the loads, and lets no strut go that they need. That
// depends only on the frame's shape, and never on how thick its struts are.
import ./flags { marked }
import ./lattice { Lattice, Load, are_on_joints }
import ./rigidity { is_rigid, unbraced_joints }
import ./shape { Shape, slight }

// Loads that the frame has to be able to carry with no others on it.
type Demand { load_set: Int, loads: List<Load> }

// The sets of loads that can't be carried, and the joints that move freely, both in order.
pub data Loose { load_sets: List<Int>, free_joints: List<Int> }

pub Loose is Shown {
  fn text(self) -> Text {
    "load sets {@load_sets} can't be carried, and joints {@free_joints} move freely"
  }
}

pub data NotRigid { free_joints: List<Int> }

// The struts of a lattice that are still alive.
pub type Skeleton {
  pub readonly lattice: Lattice,
  pub readonly is_alive: List<Bool>,
  pub readonly is_braced: Bool = false,
  demands: List<Demand>,
}
  claim @lattice.has_its_joints() and @is_alive.size == @lattice.struts.size
  claim are_all_on_joints(@demands, @lattice.joints.size)
  claim meets_demands(@lattice, @is_alive, @demands)
  claim if whole_shape(@lattice) returns whole { covers(@demands, @lattice.load_sets, whole) }
  claim supports_every_load(@lattice, @is_alive)
  claim if @is_braced { is_rigid(@lattice, @is_alive) }

pub fn Skeleton.new(take lattice: Lattice) -> Skeleton fails Loose {
  proved require lattice.has_its_joints()

  claim if succeeds {
    identical(result.lattice, old lattice) and not result.is_braced
  }

  claim if succeeds {
    every alive in result.is_alive { alive }
  }

  claim if fails {
    not supports_every_load(old lattice, List.filled((old lattice).struts.size, true))
  }

  claim if fails Loose { load_sets, free_joints } {
    not load_sets.is_empty() and not free_joints.is_empty()
  }

  is_alive = List.filled(lattice.struts.size, true)
  shape = whole_shape(lattice)
  demands = find_demands(lattice, shape)
  if not meets_demands(lattice, is_alive, demands) { fail find_looseness(shape, demands) }
  Skeleton { lattice, is_alive, demands }
}

// Has the skeleton stay rigid from now on, or fails if it isn't rigid to begin with.
pub fn Skeleton.brace(edit self) fails NotRigid {
  claim identical(@lattice, old @lattice) and @is_alive == old @is_alive
  claim if succeeds { @is_braced }
  claim if fails NotRigid { free_joints } {
    not free_joints.is_empty() and not is_rigid(@lattice, @is_alive)
  }

  free_joints = unbraced_joints(@lattice, @is_alive)
  if not free_joints.is_empty() { fail NotRigid { free_joints } }
  @is_braced = true
}

// Makes the user's cut of one strut and no other, or fails if a load needs it or it's needed as a
// brace.
pub fn Skeleton.cut(edit self, strut: Int) fails Loose | NotRigid {
  proved require 0 <= strut < @is_alive.size

  claim identical(@lattice, old @lattice) and @is_braced == old @is_braced
  claim @is_alive.size == old @is_alive.size
  claim if succeeds {
    every at, alive in @is_alive { alive == ((old @is_alive)[at] and at != strut) }
  }

  claim if fails NotRigid { free_joints } { @is_braced and not free_joints.is_empty() }

  var left = @is_alive
  left[strut] = false
  if not meets_demands(@lattice, left, @demands) {
    fail find_looseness(Shape(@lattice, left), @demands)
  }

  if @is_braced {
    free_joints = unbraced_joints(@lattice, left)
    if not free_joints.is_empty() { fail NotRigid { free_joints } }
  }

  @is_alive = left
}

// Says whether the loads would be supported by just the struts that are alive in `left`.
pub fn Skeleton.would_stand(self, left: [Bool]) -> Bool {
  proved require left.size == @is_alive.size

  meets_demands(@lattice, left, @demands)
}

// Prunes every strut that isn't alive in `left`.
pub fn Skeleton.prune_to(edit self, take left: List<Bool>) {
  proved require left.size == @is_alive.size, @would_stand(left)
  proved require if @is_braced { is_rigid(@lattice, left) }

  claim identical(@lattice, old @lattice) and identical(@demands, old @demands)

  // The quicker check in `stet add` needs the sizes claimed by themselves, here and elsewhere.
  claim @is_alive.size == old @is_alive.size
  claim @is_braced == old @is_braced and @is_alive == old left

  // Without this, the proof depends on a long search.
  proof demands_suffice(@lattice, left, @demands)
  @is_alive = left
}

// It's the same skeleton as `earlier`, but may have lost some struts.
pub spec fn Skeleton.is_part_of(self, earlier: Skeleton) -> Bool {
  identical(@lattice, earlier.lattice)
    and identical(@demands, earlier.demands)
    and @is_braced == earlier.is_braced
    and @is_alive.size == earlier.is_alive.size
    and every strut, alive in @is_alive { not alive or earlier.is_alive[strut] }
}

// It's part of `earlier`, and has lost only struts that had faded.
pub spec fn Skeleton.only_lost(self, earlier: Skeleton, faded: [Int]) -> Bool {
  @is_part_of(earlier)
    and every strut, alive in @is_alive { alive == earlier.is_alive[strut] or faded.has(strut) }
}

fn whole_shape(lattice: Lattice) -> Shape {
  proved require lattice.has_its_joints()
  claim result.joint_count() == lattice.joints.size

  Shape(lattice, List.filled(lattice.struts.size, true))
}

fn meets_demands(lattice: Lattice, is_alive: [Bool], demands: [Demand]) -> Bool {
  proved require lattice.has_its_joints(), is_alive.size == lattice.struts.size
  proved require are_all_on_joints(demands, lattice.joints.size)
  claim result == carries_all(Shape(lattice, is_alive), demands)

  shape = Shape(lattice, is_alive)
  demands.all(demand => shape.yielding_joint(demand.loads) is none)
}

fn find_demands(lattice: Lattice, shape: Shape) -> List<Demand> {
  proved require lattice.has_its_joints(), shape.joint_count() == lattice.joints.size
  claim are_all_on_joints(result, lattice.joints.size) and covers(result, lattice.load_sets, shape)
  claim are_fair(result, lattice.load_sets, shape)

  var demands = List<Demand>()
  for load_set, loads in lattice.load_sets {
    demands.append(demands_of_set(shape, load_set, loads))
  }

  demands
}

// Makes each load a demand of its own, so that a large one can't hide a small one, and two can't
// prop each other up once the struts to the supports have gone. If the lattice can't carry some of
// a set's loads alone, they may still balance each other, so those make one demand together.
fn demands_of_set(shape: Shape, load_set: Int, loads: [Load]) -> List<Demand> {
  proved require are_on_joints(loads, shape.joint_count())
  claim are_all_on_joints(result, shape.joint_count()) and covers_set(result, loads, shape)
  claim every demand in result {
    demand.load_set == load_set and is_fair(demand, loads, shape)
  }

  var demands = List<Demand>(), balancing = List<Load>()
  for at, load in loads {
    invariant every demand in demands {
      demand.load_set == load_set and carries(shape, demand.loads)
    }

    invariant identical(balancing, loads[..at].filter(load => not carries(shape, [load])))
    invariant every done in loads[..at] {
      not carries(shape, [done]) or is_demanded(demands, [done])
    }

    if shape.yielding_joint([load]) is none {
      demands.push(Demand { load_set, loads: [load] })
    } else {
      balancing.push(load)
    }
  }

  if not balancing.is_empty() { demands.push(Demand { load_set, loads: balancing }) }
  demands + slight_groups(shape, balancing).map(group => Demand { load_set, loads: group })
}

// A large load can hide the loss of slight ones at its own joint. So wherever the slightest few
// stand by themselves, they have to go on doing so.
fn slight_groups(shape: Shape, loads: [Load]) -> List<List<Load>> {
  proved require are_on_joints(loads, shape.joint_count())
  claim every group in result { carries(shape, group) }

  limit = slight * shape.largest_force(loads)
  sized = loads.map(load => (shape.largest_force([load]), load))
  rising = sized
    .filter(((size, _)) => size < limit)
    .sorted_by(((size, _)) => size)
    .map(((_, load)) => load)
  var groups = List<List<Load>>()
  for count in 2..=rising.size {
    if shape.yielding_joint(rising[..count]) is none { groups.push(copy rising[..count]) }
  }

  groups
}

fn find_looseness(shape: Shape, demands: [Demand]) -> Loose {
  proved require are_all_on_joints(demands, shape.joint_count())
  proved require any demand in demands { not carries(shape, demand.loads) }
  claim not result.load_sets.is_empty() and not result.free_joints.is_empty()

  var load_sets = List<Int>(), is_free = shape.free_joints()
  for at, demand in demands {
    invariant (every met in demands[..at] { carries(shape, met.loads) })
      or (not load_sets.is_empty() and is_free.has(true))

    joint = shape.yielding_joint(demand.loads) else continue
    load_sets.push_unique(demand.load_set)
    is_free[joint] = true  // A joint that's only just loose may not have counted as free.
  }

  Loose { load_sets, free_joints: marked(is_free) }
}

// The rule about support, in terms of the user's own loads. Each load that the whole lattice
// carries alone is still carried alone, and the rest of its set are carried together.
pub spec fn supports_every_load(lattice: Lattice, is_alive: [Bool]) -> Bool {
  opaque
  lattice.has_its_joints()
    and is_alive.size == lattice.struts.size
    and if whole_shape(lattice) returns whole and Shape(lattice, is_alive) returns left {
      every loads in lattice.load_sets { supports_set(left, loads, whole) }
    }
}

spec fn supports_set(left: Shape, loads: [Load], whole: Shape) -> Bool {
  rest = loads.filter(load => not carries(whole, [load]))
  (rest.is_empty() or carries(left, rest))
    and every load in loads { not carries(whole, [load]) or carries(left, [load]) }
}

// The loads pass the test of support. A proof's lists have no limit on their size, and code's do.
spec fn carries(shape: Shape, loads: [Load]) -> Bool {
  loads.size <= 1 << 48
    and are_on_joints(loads, shape.joint_count())
    and shape.yielding_joint(loads) is none
}

spec fn carries_all(shape: Shape, demands: [Demand]) -> Bool {
  every demand in demands { carries(shape, demand.loads) }
}

// No load is left out of the demands.
spec fn covers(demands: [Demand], load_sets: [List<Load>], whole: Shape) -> Bool {
  opaque
  every loads in load_sets { covers_set(demands, loads, whole) }
}

spec fn covers_set(demands: [Demand], loads: [Load], whole: Shape) -> Bool {
  rest = loads.filter(load => not carries(whole, [load]))
  (rest.is_empty() or is_demanded(demands, rest))
    and every load in loads { not carries(whole, [load]) or is_demanded(demands, [load]) }
}

// The only demand that the whole lattice can fail is the rest of a set, which has to stand
// together.
spec fn are_fair(demands: [Demand], load_sets: [List<Load>], whole: Shape) -> Bool {
  every demand in demands {
    0 <= demand.load_set < load_sets.size and is_fair(demand, load_sets[demand.load_set], whole)
  }
}

spec fn is_fair(demand: Demand, loads: [Load], whole: Shape) -> Bool {
  carries(whole, demand.loads)
    or (not demand.loads.is_empty()
      and identical(demand.loads, loads.filter(load => not carries(whole, [load]))))
}

spec fn is_demanded(demands: [Demand], loads: [Load]) -> Bool {
  any demand in demands { identical(demand.loads, loads) }
}

// Struts that meet demands which cover every load support every load.
proof fn demands_suffice(lattice: Lattice, is_alive: [Bool], demands: [Demand]) {
  require lattice.has_its_joints(), is_alive.size == lattice.struts.size
  require if Shape(lattice, is_alive) returns left { carries_all(left, demands) }
  require if whole_shape(lattice) returns whole { covers(demands, lattice.load_sets, whole) }
  claim supports_every_load(lattice, is_alive)
}

spec fn are_all_on_joints(demands: [Demand], joint_count: Int) -> Bool {
  every demand in demands { are_on_joints(demand.loads, joint_count) }
}
