// A set of joints or struts is kept as a flag for each. This turns those into numbers and back.

// Returns the positions of the flags that are set, in order.
pub fn marked(is_marked: [Bool]) -> List<Int> {
  claim are_marked(result, is_marked)
  claim result.is_empty() == not is_marked.has(true)

  List.filled_by(is_marked.size, at => at).filter(at => is_marked[at])
}

pub fn mark(edit is_marked: [Bool], positions: [Int]) {
  proved require every at in positions { 0 <= at < is_marked.size }
  claim every at, flag in is_marked { flag == ((old is_marked)[at] or positions.has(at)) }

  for at in positions { is_marked[at] = true }
}

// Returns the flags, with those at the positions cleared.
pub fn without(is_marked: [Bool], positions: [Int]) -> List<Bool> {
  proved require every at in positions { 0 <= at < is_marked.size }
  claim result.size == is_marked.size
  claim every at, flag in result { flag == (is_marked[at] and not positions.has(at)) }

  var left = copy is_marked
  for at in positions { left[at] = false }
  left
}

pub spec fn are_marked(positions: [Int], is_marked: [Bool]) -> Bool {
  every at in positions { 0 <= at < is_marked.size and is_marked[at] }
}
