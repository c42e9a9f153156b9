// Checks that more loads don't make growth much slower. Times are compared with each other, so the
// machine's speed doesn't matter.
import struts { Lattice, Load, Support }
import ../tests/designs { weight }

fn bridge(take loads: List<Load>) -> Lattice {
  supports: List<Support> = [Support { joint: 0 }, Support { joint: 29 }]
  Lattice { ..Lattice.grid(30, 15), supports, load_sets: [loads] }
}

// Takes the best of a few runs, in case the machine is busy.
fn seconds_to_grow(lattice: Lattice) -> F64 {
  var best = F64.infinity()
  for _ in 0..3 {
    start = Clock.monotonic()
    _ = struts.grow(lattice, 10_000_000)
    best = min(best, (Clock.monotonic() - start).float_seconds())
  }

  best
}

fn check(name: Str, lattice: Lattice, limit: F64) {
  seconds = seconds_to_grow(lattice)
  Console.print("{name} took {seconds.to_fixed(2)} s, of {limit.to_fixed(2)} s allowed")
  if seconds > limit { panic("growth was too slow") }
}

fn main() {
  one_load = seconds_to_grow(bridge([weight(15)]))
  own_weight = List.filled_by(450, joint => weight(joint))
  check("a load on every joint", bridge(own_weight), 6.0 * one_load)

  // This is the very same problem, so any extra time is spent on the mere number of loads.
  parts = List.filled(1024, weight(15, 1.0 / 1024.0))
  check("one load in many parts", bridge(parts), 3.0 * one_load)
}
