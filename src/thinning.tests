import random
import ./helpers { thin_by_shape }
import ./lattice { Strut }
import ./model { Balanceable }
import ./samples { random_rigid, shortcut }
import ./solving { solve_members }

test "pruning agrees with trying one strut at a time by textbook statics" (seed: u32) {
  var rng = random.new(seed)
  lattice = random_rigid(edit rng)
  var faded = List.filled_by(lattice.struts.size, strut => strut).filter(_ => rng.chance(0.8))
  rng.shuffle(edit faded)
  var is_alive = lattice.struts.map(_ => true)
  for strut in faded {
    is_alive[strut] = false
    balanceable = Balanceable(lattice, is_alive)
    is_alive[strut] =
      lattice.load_sets.any(set => set.any(one => not balanceable.has(lattice, [one])))
  }

  var skeleton = Skeleton(lattice)
  thin_by_shape(edit skeleton, faded[..faded.size / 2])
  thin_by_shape(edit skeleton, faded)
  expect skeleton.is_alive == is_alive
}

test "a strut with a long detour is kept, and the rest of its run still goes" {
  var lattice = shortcut(0.1)
  lattice.struts.push(Strut { from: 1, to: 2 })
  members = solve_members(lattice, [0, 1, 2, 3], [1000, 1000, 1, 1]) else panic("unsolved")
  expect pruned(Skeleton(lattice), members, members[2..]).is_alive == [true, true, true, false]
}
