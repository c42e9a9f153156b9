// Orders the joints to keep the solver's band narrow, since its work grows with the band's width.

// For each joint, the joints that it shares a strut with.
pub type Neighbors { lists: List<List<Int>> }
  claim every list in @lists { are_joints(list, @lists.size) }

pub spec fn Neighbors.joint_count(self) -> Int { @lists.size }

pub fn Neighbors.new(joint_count: Size) -> Neighbors {
  claim result.joint_count() == joint_count

  Neighbors { lists: List.filled(joint_count, List<Int>()) }
}

pub fn Neighbors.join(edit self, from: Int, to: Int) {
  proved require 0 <= from < @joint_count(), 0 <= to < @joint_count()
  claim @joint_count() == (old self).joint_count()

  @lists[from].push(to)
  @lists[to].push(from)
}

// Orders the joints so that neighbors are close together, however the user numbered them. Each
// connected piece is swept breadth first, from one of its far ends.
pub fn Neighbors.banded_order(self) -> List<Int> {
  claim result.size <= @joint_count() and are_joints(result, @joint_count())

  joint_count = @lists.size
  var is_seen = List.filled(joint_count, false), is_placed = List.filled(joint_count, false)
  var order = List<Int>()
  for joint in 0..joint_count {
    invariant order.size + unmarked(is_placed) == joint_count and are_joints(order, joint_count)

    far_end = sweep(@lists, edit is_seen, joint).last() else continue
    order.append(sweep(@lists, edit is_placed, far_end))
  }

  order
}

// Marks the joints that `start` leads to through unmarked ones, and returns them breadth first. The
// graph package does this too, but isn't proved never to panic.
fn sweep(neighbors: [List<Int>], edit is_marked: [Bool], start: Int) -> List<Int> {
  proved require neighbors.size == is_marked.size, 0 <= start < is_marked.size
  proved require every list in neighbors { are_joints(list, is_marked.size) }
  claim are_joints(result, is_marked.size)
  claim result.size + unmarked(is_marked) == unmarked(old is_marked)

  if is_marked[start] { return [] }
  is_marked[start] = true
  var reached: List<Int> = [start]
  for done in 0..neighbors.size {
    joint = reached.get(done) else break
    for next in neighbors[joint] {
      invariant reached.size + unmarked(is_marked) == unmarked(old is_marked)

      if is_marked[next] { continue }
      is_marked[next] = true
      reached.push(next)
    }
  }

  reached
}

spec fn are_joints(numbers: [Int], joint_count: Int) -> Bool {
  every number in numbers { 0 <= number < joint_count }
}

spec fn unmarked(is_marked: [Bool]) -> Int { is_marked.count(marked => not marked) }
