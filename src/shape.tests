import random
import ./samples { random_gappy }

test "the quick check of a load never differs from solving for it" (seed: u32) {
  var rng = random.new(seed)
  lattice = random_gappy(edit rng)
  shape = Shape(lattice, lattice.struts.map(_ => true))
  for at, strut in lattice.struts {
    // The load is along a strut, or off it by anything down to a rounding error.
    aside = Vector { x: rng.normal(), y: rng.normal() } * 0.1.powi(rng.below(18))
    force = (lattice.direction(at) + aside) * [1e-300, 1.0, 1e300][rng.below(3)]
    loads = [Load { joint: strut.to, force }]
    expect shape.yielding_joint(loads) == most_yielding(shape.springs, loads)
  }
}
