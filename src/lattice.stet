// What the user gives: joints, candidate struts, supports and loads. A joint is named by its
// position in the lattice's list of joints.
import vectors { Vec2 }

pub type Vector = Vec2<F64>

pub data Strut { from: Int, to: Int }

// A pin holds its joint still. A roller lets it slide along one axis.
pub table Hold  | holds_x: Bool | holds_y: Bool {
  pin           | true          | true
  rolls_along_x | false         | true
  rolls_along_y | true          | false
}

pub data Support { joint: Int, hold: Hold = :pin }
pub data Load { joint: Int, force: Vector }

// The loads in a set act together, and the sets act one at a time.
pub data Lattice {
  joints: List<Vector>,
  struts: List<Strut>,
  supports: List<Support> = [],
  load_sets: List<List<Load>> = [],
}

// A mistake in how a lattice is written. Each number is a position in one of its lists.
pub type Flaw =
  | joint_not_finite(Int)
  | strut_joint_missing(Int)
  | strut_without_length(Int)
  | support_joint_missing(Int)
  | load_joint_missing(Int, Int)
  | load_not_finite(Int, Int)

pub Flaw is Shown {
  fn text(self) -> Text {
    match self {
      :joint_not_finite(joint) => "joint {joint} isn't at a finite position"
      :strut_joint_missing(strut) => "strut {strut} ends at a joint that doesn't exist"
      :strut_without_length(strut) => "strut {strut} has both ends in the same place"
      :support_joint_missing(support) => "support {support} is at a joint that doesn't exist"
      :load_joint_missing(set, load) => "load {load} of set {set} is at a joint that doesn't exist"
      :load_not_finite(set, load) => "load {load} of set {set} isn't finite"
    }
  }
}

// Every joint that a strut, a support or a load names exists.
internal spec fn Lattice.has_its_joints(self) -> Bool {
  (every strut in @struts {
    0 <= strut.from < @joints.size and 0 <= strut.to < @joints.size
  })
    and (every support in @supports { 0 <= support.joint < @joints.size })
    and every loads in @load_sets { are_on_joints(loads, @joints.size) }
}

internal spec fn are_on_joints(loads: [Load], joint_count: Int) -> Bool {
  every load in loads { 0 <= load.joint < joint_count }
}

internal fn Lattice.first_flaw(self) -> Flaw? {
  claim if result is none { @has_its_joints() }

  for at, joint in @joints {
    if not joint.is_finite() { return :joint_not_finite(at) }
  }

  for at, strut in @struts {
    if not (@has_joint(strut.from) and @has_joint(strut.to)) { return :strut_joint_missing(at) }
    if @joints[strut.from] == @joints[strut.to] { return :strut_without_length(at) }
  }

  for at, support in @supports {
    if not @has_joint(support.joint) { return :support_joint_missing(at) }
  }

  for set, loads in @load_sets {
    for at, load in loads {
      if not @has_joint(load.joint) { return :load_joint_missing(set, at) }
      if not load.force.is_finite() { return :load_not_finite(set, at) }
    }
  }

  none
}

fn Lattice.has_joint(self, joint: Int) -> Bool { 0 <= joint < @joints.size }

internal fn Lattice.length(self, strut: Int) -> F64 {
  proved require @has_its_joints(), 0 <= strut < @struts.size

  span = @span(strut)
  span.x.hypot(span.y)
}

// The unit vector that points from a strut's first joint to its second.
internal fn Lattice.direction(self, strut: Int) -> Vector {
  proved require @has_its_joints(), 0 <= strut < @struts.size

  length = @length(strut)
  @span(strut).map(part => part / length)
}

fn Lattice.span(self, strut: Int) -> Vector {
  proved require @has_its_joints(), 0 <= strut < @struts.size

  @joints[@struts[strut].to] - @joints[@struts[strut].from]
}

// For each joint, 1 along an axis that it may move on, and 0 along one that a support holds.
internal fn Lattice.freedoms(self) -> List<Vector> {
  proved require @has_its_joints()
  claim result.size == @joints.size

  var freedoms = List.filled(@joints.size, Vector { x: 1.0, y: 1.0 })
  for support in @supports {
    if support.hold.holds_x { freedoms[support.joint].x = 0.0 }
    if support.hold.holds_y { freedoms[support.joint].y = 0.0 }
  }

  freedoms
}

// The total of the loads on each joint, leaving out what a support takes directly.
internal fn Lattice.net_forces(self, loads: [Load]) -> List<Vector> {
  proved require @has_its_joints(), are_on_joints(loads, @joints.size)
  claim result.size == @joints.size

  freedoms = @freedoms()
  var forces = List.filled(@joints.size, Vector.zero())
  for load in loads { forces[load.joint] += load.force * freedoms[load.joint] }
  forces
}

// A lattice of joints that are one apart, with no supports or loads yet. The joint at (x, y) is
// number `y * columns + x`. Struts join the joints that are at most `reach` apart along each axis,
// unless they would pass through another joint.
pub fn Lattice.grid(columns: Size, rows: Size, reach: Size = 2) -> Lattice {
  var joints = List<Vector>(), struts = List<Strut>()
  for y in 0..rows {
    invariant joints.size == y * columns

    for x in 0..columns {
      invariant joints.size == y * columns + x

      joints.push(Vector { x: F64(x), y: F64(y) })
    }
  }

  for y in 0..rows {
    for x in 0..columns {
      from = y * columns + x
      for to_y in y..min(y + reach + 1, rows) {
        for to_x in max(x - reach, 0)..min(x + reach + 1, columns) {
          to = to_y * columns + to_x
          if to > from and (to_x - x).gcd(to_y - y) == 1 { struts.push(Strut { from, to }) }
        }
      }
    }
  }

  Lattice { joints, struts }
}
