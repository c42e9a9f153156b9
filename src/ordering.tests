import random
import ./lattice { Strut }
import ./samples { cantilever }

test "each joint is placed once and near its neighbors, however they're numbered" (seed: u32) {
  // A boom that's two joints deep is cut in two, and there's a spare joint.
  var rng = random.new(seed), boom = cantilever(30, 2, 1)
  boom.struts.retain(strut => (strut.from % 30 < 10) == (strut.to % 30 < 10))
  var numbers = List.filled_by(61, joint => joint)
  rng.shuffle(edit numbers)
  struts = boom.struts.map(strut => Strut { from: numbers[strut.from], to: numbers[strut.to] })
  var neighbors = Neighbors(61)
  for strut in struts { neighbors.join(strut.from, strut.to) }
  order = neighbors.banded_order()
  expect order.sorted() == numbers.sorted()

  // From a corner, the sweep reaches three joints and then two at a time.
  places = List.filled_by(61, joint => order.find(joint) else panic("unplaced"))
  expect struts.all(strut => (places[strut.from] - places[strut.to]).abs() <= 4)
}
