// Grows a bracket, a bridge, a tree and two towers, and prints a picture of them as SVG.
import struts { Fraction, Lattice, Load, Support, Vector }
import ./picture { Design }

const budget = 1_000_000

fn weight(joint: Int) -> Load { Load { joint, force: Vector { x: 0.0, y: -1.0 } } }

// A weight that's held out from two bolts in a wall.
fn bracket() -> Lattice {
  columns = 25
  var lattice = Lattice.grid(columns, 13, reach: 3)
  lattice.supports = [Support { joint: 3 * columns }, Support { joint: 9 * columns }]
  lattice.load_sets = [[weight(7 * columns - 1)]]
  lattice
}

// A cart crosses the deck, and each place where it stands is a set of loads.
fn bridge() -> Lattice {
  var lattice = Lattice.grid(25, 10, reach: 3)
  lattice.supports = [Support { joint: 0 }, Support { joint: 24, hold: :rolls_along_x }]
  for joint in 4..24 by 4 { lattice.load_sets.push([weight(joint)]) }
  lattice
}

// A wide crown on a narrow foot, in a wind from either side.
fn tree() -> Lattice {
  columns = 25
  var lattice = Lattice.grid(columns, 15, reach: 3)
  lattice.supports = [Support { joint: 10 }, Support { joint: 14 }]
  for wind in [-0.2, 0.2] {
    force = Vector { x: wind, y: -1.0 }
    lattice.load_sets.push([2, 7, 12, 17, 22].map(x => Load { joint: 14 * columns + x, force }))
  }

  lattice
}

// A weight high above the ground. Unbraced, it ends up on one column that would fold at a nudge.
fn tower() -> Lattice {
  columns = 9
  var lattice = Lattice.grid(columns, 15)
  lattice.supports = List.filled_by(columns, joint => Support { joint })
  lattice.load_sets = [[weight(14 * columns + 4)]]
  lattice
}

// A higher `fade_below` gives fewer, bolder members, for a little stiffness.
fn design(name: Str, lattice: Lattice, fade_below: Fraction, bracing: Fraction? = none) -> Design {
  Design { name, lattice, frame: struts.grow(lattice, budget, fade_below, bracing: bracing) }
}

fn main() {
  rows: List<List<Design>> = [
    [design("Bracket", bracket(), 0.1)],
    [design("Bridge", bridge(), 0.2)],
    [design("Tree", tree(), 0.2)],
    [design("Tower", tower(), 0.02), design("Braced", tower(), 0.02, bracing: 0.1)],
  ]
  Console.print(picture.draw(rows).text())
}
