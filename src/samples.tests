// Lattices that several modules' tests share.
import ./lattice { Lattice, Load, Strut, Support, Vector }

pub fn load(joint: Int, x: F64, y: F64) -> Load { Load { joint, force: Vector { x, y } } }

// A lattice with one set of loads.
pub fn sketch(joints: [(F64, F64)], struts: [(Int, Int)], pins: [Int], loads: [Load]) -> Lattice {
  Lattice {
    joints: joints.map(((x, y)) => Vector { x, y }),
    struts: struts.map(((from, to)) => Strut { from, to }),
    supports: pins.map(joint => Support { joint }),
    load_sets: [copy loads],
  }
}

// A 3-4-5 wall bracket. Its level strut is compressed by 8, and its sloping one is pulled by 10.
pub fn bracket() -> Lattice {
  sketch([(0.0, 0.0), (0.0, 3.0), (4.0, 0.0)], [(0, 2), (1, 2)], [0, 1], [load(2, 0.0, -6.0)])
}
