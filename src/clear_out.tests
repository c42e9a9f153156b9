import random
import ./helpers { no_detours }
import ./lattice { Strut }
import ./model
import ./samples { bracket, load, random_rigid, sketch }

fn clear_out_by_shape(edit skeleton: Skeleton, faded: [Int]) {
  lattice = copy skeleton.lattice
  remove_faded(edit skeleton, faded, no_detours(lattice))
}

test "a braced joint goes once all its struts have faded, and single struts wait for that" {
  var lattice = bracket()
  lattice.joints.push(Vector { x: 4.0, y: 3.0 })
  lattice.struts += [Strut { from: 1, to: 3 }, Strut { from: 2, to: 3 }, lattice.struts[0]]
  var skeleton = Skeleton(lattice)
  skeleton.brace()
  clear_out_by_shape(edit skeleton, [2])
  expect skeleton.is_alive == [true, true, true, true, true]
  clear_out_by_shape(edit skeleton, [4, 2, 3])
  expect skeleton.is_alive == [true, true, false, false, true]
  clear_out_by_shape(edit skeleton, [4])
  expect skeleton.is_alive == [true, true, false, false, false]
}

test "of two idle joints that could brace a post, the nearer is kept" {
  (left, right, is_left_kept) = each((-1.0, 2.0, true), (-2.0, 1.0, false))
  joints = [(0.0, 0.0), (0.0, 2.0), (left, 2.0), (right, 2.0), (-3.0, 0.0), (3.0, 0.0)]
  struts = [(0, 1), (2, 1), (2, 0), (2, 4), (3, 1), (3, 0), (3, 5)]
  var skeleton = Skeleton(sketch(joints, struts, [0, 4, 5], [load(1, 0.0, -1.0)]))
  skeleton.brace()
  clear_out_by_shape(edit skeleton, [1, 2, 3, 4, 5, 6])
  expect skeleton.is_alive[1..] == List.filled(3, is_left_kept) + List.filled(3, not is_left_kept)
}

test "a braced skeleton stays rigid, and keeps no faded strut or joint that could go" (seed: u32) {
  var rng = random.new(seed)
  lattice = random_rigid(edit rng)
  var faded = List.filled_by(lattice.struts.size, strut => strut).filter(_ => rng.chance(0.9))
  rng.shuffle(edit faded)
  var skeleton = Skeleton(lattice)
  skeleton.brace()
  loop {
    was_alive = skeleton.is_alive
    clear_out_by_shape(edit skeleton, faded)
    expect model.stands_braced(lattice, skeleton.is_alive)
    if skeleton.is_alive == was_alive { break }
  }

  expect model.spare_parts(lattice, skeleton.is_alive, faded) == []
}
