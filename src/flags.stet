// A set of joints or struts is kept as a flag for each. This turns those into numbers and back.

// Returns the positions of the flags that are set, in order.
pub fn marked(is_marked: [Bool]) -> List<Int> {
  claim are_marked(result, is_marked)
  claim result.is_empty() == not is_marked.has(true)

  List.filled_by(is_marked.size, at => at).filter(at => is_marked[at])
}

pub fn mark(edit is_marked: [Bool], positions: [Int]) {
  proved require every at in positions { 0 <= at < is_marked.size }
  claim every at, flag in is_marked { flag == ((old is_marked)[at] or positions.has(at)) }

  for at in positions { is_marked[at] = true }
}

pub spec fn are_marked(positions: [Int], is_marked: [Bool]) -> Bool {
  every at in positions { 0 <= at < is_marked.size and is_marked[at] }
}

// The struts that are left are those that were alive, less some that have faded.
pub spec fn only_lose(left: [Bool], was_alive: [Bool], is_faded: [Bool]) -> Bool {
  left.size == was_alive.size == is_faded.size
    and every strut, alive in left { alive == was_alive[strut] or (not alive and is_faded[strut]) }
}
