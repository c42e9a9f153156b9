// Lattices that both the tests here and the scripts in test/ grow. A script can't import a .tests
// file, so these aren't with the other samples in src/samples.tests.
import struts { Lattice, Load, Support, Vector }

pub fn weight(joint: Int, size: F64 = 1.0) -> Load {
  Load { joint, force: Vector { x: 0.0, y: -size } }
}

// A grid that's pinned along its bottom, with a weight at the middle of its top.
pub fn tower(columns: Size, rows: Size) -> Lattice {
  supports = List.filled_by(columns, joint => Support { joint })
  top = (rows - 1) * columns + columns / 2
  Lattice { ..Lattice.grid(columns, rows), supports, load_sets: [[weight(top)]] }
}

// A grid on a pin and a roller, with a weight on each joint between them.
pub fn bridge(columns: Size, rows: Size) -> Lattice {
  var lattice = Lattice.grid(columns, rows)
  lattice.supports = [Support { joint: 0 }, Support { joint: columns - 1, hold: :rolls_along_x }]
  lattice.load_sets = [List.filled_by(columns - 2, at => weight(at + 1))]
  lattice
}
