import random

test "a solution satisfies its equations" (seed: u32) {
  var rng = random.new(seed)
  size = 1 + rng.below(12)
  rows = List.filled_by(rng.below(20), _ => List.filled_by(rng.below(5), _ => {
    Entry { column: rng.below(size), value: rng.float() - 0.5 }
  }))

  b = List.filled_by(size, _ => rng.float() - 0.5)
  x = Factor(size, rows, 0.5).solve(b)
  var product = x.map(part => 0.25 * part)
  for row in rows {
    dot = math.sum_of(row, entry => entry.value * x[entry.column])
    for entry in row { product[entry.column] += entry.value * dot }
  }

  for at in 0..size { expect product[at].is_near(b[at], 1e-12) }
}

test "a tiny damping isn't rounded away" {
  row: List<Entry> = [Entry { column: 0, value: 1.0 }, Entry { column: 1, value: -1.0 }]
  x = Factor(2, [row], 1e-11).solve([1.0, 1.0])
  expect x.all(part => (part / 1e22).is_near(1.0, 1e-9))
}
