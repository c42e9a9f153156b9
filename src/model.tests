// Textbook statics, slow and dense, for tests to compare with. It calls none of the package's code.
import math
import ./lattice { Lattice, Load, Vector }

// A list with an x and a y for each joint, in which those that a support holds are zero.
fn without_held(lattice: Lattice, take parts: List<F64>) -> List<F64> {
  for support in lattice.supports {
    if support.hold is not :rolls_along_x { parts[2 * support.joint] = 0.0 }
    if support.hold is not :rolls_along_y { parts[2 * support.joint + 1] = 0.0 }
  }

  parts
}

fn load_vector(lattice: Lattice, loads: [Load]) -> List<F64> {
  var parts = List.filled(2 * lattice.joints.size, 0.0)
  for load in loads {
    parts[2 * load.joint] += load.force.x
    parts[2 * load.joint + 1] += load.force.y
  }

  without_held(lattice, parts)
}

fn length(lattice: Lattice, strut: Int) -> F64 {
  span = lattice.joints[lattice.struts[strut].to] - lattice.joints[lattice.struts[strut].from]
  span.x.hypot(span.y)
}

// How much a strut stretches as each joint moves along each axis.
fn stretch_vector(lattice: Lattice, strut: Int) -> List<F64> {
  (from, to) = (lattice.struts[strut].from, lattice.struts[strut].to)
  force = (lattice.joints[to] - lattice.joints[from]) / length(lattice, strut)
  load_vector(lattice, [Load { joint: to, force }, Load { joint: from, force: -force }])
}

fn spring_rates(lattice: Lattice, units: [Int]) -> List<F64> {
  List.filled_by(units.size, at => F64(units[at]) / length(lattice, at).powi(2))
}

// Elimination loses digits on a frame that's nearly loose, so what's left unbalanced is solved for
// a second time.
pub fn tensions(lattice: Lattice, units: [Int], loads: [Load]) -> List<F64> {
  var found = units.map(_ => 0.0), left = load_vector(lattice, loads)
  for _ in 0..2 {
    moves = displacements(lattice, units, left)
    for strut, rate in spring_rates(lattice, units) {
      stretch = stretch_vector(lattice, strut)
      tension = rate * math.dot(stretch, moves)
      found[strut] += tension
      for at, part in stretch { left[at] -= part * tension }
    }
  }

  found
}

// The sum of the squared forces over the sum of force times distance moved.
pub fn stiffness(lattice: Lattice, units: [Int]) -> F64 {
  var squares = 0.0, work = 0.0
  for loads in lattice.load_sets {
    forces = load_vector(lattice, loads)
    squares += math.dot(forces, forces)
    work += math.dot(forces, displacements(lattice, units, forces))
  }

  squares / work
}

// The direct stiffness method, by Gaussian elimination. It takes the largest pivot each time,
// and leaves a coordinate still if it has no stiffness left.
fn displacements(lattice: Lattice, units: [Int], take applied: List<F64>) -> List<F64> {
  var forces = applied
  size = forces.size
  rates = spring_rates(lattice, units)
  var matrix = List.filled(size, List.filled(size, 0.0)), pivots = List<Int>()
  for strut, rate in rates {
    stretch = stretch_vector(lattice, strut)
    for i in 0..size {
      for j in 0..size { matrix[i][j] += rate * stretch[i] * stretch[j] }
    }
  }

  loop {
    unused = List.filled_by(size, at => at).filter(at => not pivots.has(at))
    pivot = unused.max_by(at => matrix[at][at]) else break
    if matrix[pivot][pivot] <= 1e-13 * math.sum(rates) { break }
    pivots.push(pivot)
    for i in 0..size {
      if pivots.has(i) { continue }
      ratio = matrix[i][pivot] / matrix[pivot][pivot]
      for j in 0..size { matrix[i][j] -= ratio * matrix[pivot][j] }
      forces[i] -= ratio * forces[pivot]
    }
  }

  var moves = List.filled(size, 0.0)
  for at in pivots.reversed() {
    moves[at] = (forces[at] - math.dot(matrix[at], moves)) / matrix[at][at]
  }

  moves
}

// The most force that's left over along any axis of any joint, as a fraction of the largest load.
pub fn imbalance(lattice: Lattice, loads: [Load], tensions: [(Int, F64)]) -> F64 {
  alone = loads.map(load => load_vector(lattice, [load]))
  largest = alone.flat_map(parts => parts.map(part => part.abs())).max() else 0.0
  unit = if largest == 0.0 { 1.0 } else { largest }
  var left = List.filled(2 * lattice.joints.size, 0.0)
  for at in 0..left.size {
    for parts in alone { left[at] += parts[at] / unit }
  }

  for (strut, tension) in tensions {
    for at, part in stretch_vector(lattice, strut) { left[at] -= part * (tension / unit) }
  }

  left.map(part => part.abs()).max() else 0.0
}

// The loads that some struts can balance, as an orthonormal basis.
pub type Balanceable { basis: List<List<F64>> }

pub fn Balanceable.new(lattice: Lattice, is_alive: [Bool]) -> Balanceable {
  var found = Balanceable { basis: [] }
  for strut, alive in is_alive {
    if not alive { continue }
    rest = found.remainder(found.remainder(stretch_vector(lattice, strut)))
    size = math.dot(rest, rest).sqrt()
    if size > 1e-9 { found.basis.push(rest.map(part => part / size)) }
  }

  found
}

fn Balanceable.remainder(self, take parts: List<F64>) -> List<F64> {
  for unit in @basis {
    along = math.dot(unit, parts)
    for at in 0..parts.size { parts[at] -= along * unit[at] }
  }

  parts
}

pub fn Balanceable.has(self, lattice: Lattice, loads: [Load]) -> Bool {
  @remainder(load_vector(lattice, loads)).all(part => part.abs() < 1e-8)
}

// The joints on which some push can't be balanced.
pub fn free_joints(lattice: Lattice, is_alive: [Bool]) -> List<Int> {
  balanceable = Balanceable(lattice, is_alive)
  List.filled_by(lattice.joints.size, joint => joint).filter(joint => {
    [Vector { x: 1.0, y: 0.0 }, Vector { x: 0.0, y: 1.0 }].any(force => {
      not balanceable.has(lattice, [Load { joint, force }])
    })
  })
}

// The free joints at which a living strut ends.
pub fn unbraced_joints(lattice: Lattice, is_alive: [Bool]) -> List<Int> {
  free_joints(lattice, is_alive).filter(joint => struts_at(lattice, is_alive, joint).size > 0)
}

pub fn struts_at(lattice: Lattice, is_alive: [Bool], joint: Int) -> List<Int> {
  List.filled_by(is_alive.size, at => at).filter(at => {
    is_alive[at] and (lattice.struts[at].from == joint or lattice.struts[at].to == joint)
  })
}

// The sets that the living struts can't carry, or that have a load which only the whole lattice
// carries alone.
pub fn fallen_sets(lattice: Lattice, is_alive: [Bool]) -> List<Int> {
  (now, at_first) = (Balanceable(lattice, is_alive), Balanceable(lattice, is_alive.map(_ => true)))
  List.filled_by(lattice.load_sets.size, set => set).filter(set => {
    loads = lattice.load_sets[set]
    not now.has(lattice, loads)
      or loads.any(load => now.has(lattice, [load]) != at_first.has(lattice, [load]))
  })
}

pub fn stands_braced(lattice: Lattice, is_alive: [Bool]) -> Bool {
  unbraced_joints(lattice, is_alive).is_empty() and fallen_sets(lattice, is_alive).is_empty()
}

// Each idle strut that a braced frame could do without, and the struts of each such joint.
pub fn spare_parts(lattice: Lattice, is_alive: [Bool], idle: [Int]) -> List<List<Int>> {
  var parts = List.filled_by(lattice.joints.size, joint => struts_at(lattice, is_alive, joint))
  for strut in idle { parts.push([strut]) }
  parts.filter(struts => {
    not struts.is_empty()
      and struts.all(strut => is_alive[strut] and idle.has(strut))
      and stands_braced(lattice, List.filled_by(is_alive.size, at => {
        is_alive[at] and not struts.has(at)
      }))
  })
}

// Each member's least share, or one unit if that's more, for the members of these lengths.
pub fn least_shares(budget: Int, lengths: [F64], bracing: F64) -> List<F64> {
  lengths.map(one => max(1.0, (bracing * F64(budget) * one / math.sum(lengths) + 1e-9).floor()))
}

// The shares before they're rounded. Whoever earns less than their least share gets just that, and
// the others share the rest again, until none is short.
pub fn braced_shares(budget: Int, work: [F64], least: [F64]) -> List<F64> {
  var earners = List.filled_by(work.size, at => at)
  loop {
    rest = F64(budget) - math.sum(least) + math.sum_of(earners, at => least[at])
    rate = rest / math.sum_of(earners, at => work[at])
    short = earners.find_where(at => rate * work[at] < least[at])
      else return List.filled_by(work.size, at => if earners.has(at) {
        rate * work[at]
      } else {
        least[at]
      })

    _ = earners.remove(short)
  }
}
