import random
import ./model
import ./samples { cantilever, random_gappy, see_saw, sketch }

fn unbraced_in(lattice: Lattice) -> List<Int> {
  unbraced_joints(lattice, lattice.struts.map(_ => true))
}

test "a square needs a diagonal, and a joint with no struts is no part of it" {
  corners = [(0.0, 0.0), (1.0, 0.0), (1.0, 1.0), (0.0, 1.0), (9.0, 9.0)]
  square = sketch(corners, [(1, 2), (2, 3), (3, 0), (0, 2)], [0, 1], [])
  expect unbraced_joints(square, [true, true, true, true]) == []
  expect unbraced_joints(square, [true, true, true, false]) == [2, 3]
  expect unbraced_joints(square, [true, false, false, true]) == []
}

test "a triangle that can swing on its pin isn't rigid" { expect unbraced_in(see_saw()) == [1, 2] }

test "a line that's too straight to carry a load across it isn't rigid" {
  (sag, is_straight) = each((1e-6, false), (1e-7, true), (1e-8, true), (0.0, true))
  line = sketch([(-1.0, 0.0), (0.0, -sag), (1.0, 0.0)], [(0, 1), (1, 2)], [0, 2], [])
  expect unbraced_in(line) == if is_straight { [1] } else { [] }
}

test "a boom a thousand times as long as it's deep is rigid" {
  expect unbraced_in(cantilever(1001, 2, 1)) == []
}

test "unbraced joints agree with textbook statics" (seed: u32) {
  var rng = random.new(seed)
  lattice = random_gappy(edit rng)
  is_alive = lattice.struts.map(_ => rng.chance(0.8))
  expect unbraced_joints(lattice, is_alive) == model.unbraced_joints(lattice, is_alive)
}
