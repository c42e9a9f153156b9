import ./samples { load, sketch }
import ./solving { solve_members }

// A weight hangs from joint 0 by struts 0 and 1, which meet at a kink, and by strut 3. Strut 2
// braces the kink.
fn hanger(kink: F64) -> Lattice {
  joints = [(0.0, 0.0), (kink, -1.0), (0.0, -2.0), (1.0, -1.0), (0.0, -4.0)]
  sketch(joints, [(0, 1), (1, 2), (1, 3), (2, 4)], [0, 3, 4], [load(2, 0.0, -1.0)])
}

fn solved(lattice: Lattice, struts: [Int]) -> List<Member> {
  solve_members(lattice, struts, struts.map(_ => 100)) else panic("unsolved")
}

test "an unbraced kink is overlooked if it's too slight to solve for, but isn't mere rounding" {
  (kink, is_overlooked) =
    each((0.0, false), (1e-15, false), (1e-12, true), (1e-10, true), (1e-6, false))
  lattice = hanger(kink)
  (braced, bare) = (solved(lattice, [0, 1, 2, 3]), solved(lattice, [0, 1, 3]))
  expect overlooks_more(lattice, braced, bare) == is_overlooked
  expect not overlooks_more(lattice, bare, bare) and not overlooks_more(lattice, bare, braced)
}

test "a trace of a load that nothing carries isn't taken for a kink" {
  joints = [(0.0, 0.0), (0.0, -1.0), (1.0, -1.0)]
  lattice = sketch(joints, [(0, 1), (1, 2)], [0, 2], [load(1, 5e-11, -1.0)])
  expect not overlooks_more(lattice, solved(lattice, [0, 1]), solved(lattice, [0]))
}
