// Solves (AᵀA + d²I) x = b, for a matrix A whose rows each have a few entries close together.
//
// The rows are rotated one at a time into a triangular factor (Givens QR). Forming AᵀA and
// factoring that would be quicker, but would round away any d below 1e-8, and with it the
// difference between a slender frame and a loose one.
import math

pub data Entry { column: Size, value: F64 }

// Entries of about 1 round by far more than this. Skipping smaller ones avoids subnormal floats,
// which are slow.
const negligible = 1e-40

// Each row starts at the diagonal, and leaves off its trailing zeros.
pub type Factor { rows: List<List<F64>> }
  claim every at, row in @rows { 1 <= row.size <= @rows.size - at }

pub spec fn Factor.column_count(self) -> Int { @rows.size }

// The entries should be scaled to about 1 at most, and `damping` is d.
pub fn Factor.new(column_count: Size, rows: [List<Entry>], damping: F64) -> Factor {
  proved require every row in rows {
    every entry in row { entry.column < column_count }
  }

  claim result.column_count() == column_count

  Factor { rows: triangulate(List.filled(column_count, damping), rows) }
}

// Rotates the rows into a diagonal matrix. That's passed as a list, and not as a count, so that the
// prover knows that every list here has room, and so that the call returns.
fn triangulate(diagonal: [F64], rows: [List<Entry>]) -> List<List<F64>> {
  proved require every row in rows {
    every entry in row { entry.column < diagonal.size }
  }

  claim result.size == diagonal.size and ends_by(result, diagonal.size)

  column_count = diagonal.size
  var triangle = diagonal.map(value => List.filled(1, value))
  var scratch = List.filled(column_count, 0.0), end = 0

  // Taking the rows from left to right keeps the work on each inside the band.
  starts = rows.map(row => row.min_by(entry => entry.column)?.column else column_count)
  for at in List.filled_by(rows.size, at => at).sorted_by(at => starts[at]) {
    for entry in rows[at] {
      // The prover can find this invariant and the next, but only by a long search.
      invariant ends_by(triangle, end) and end <= column_count

      scratch[entry.column] += entry.value
      end = max(end, entry.column + 1)
    }

    for column in starts[at]..end {
      // A row only grows as far as `end`, so it then matches the part of `scratch` that it meets.
      invariant triangle.size == column_count and ends_by(triangle, end)

      if scratch[column].abs() > negligible {
        edit row = triangle[column]
        row.grow_to(end - column, 0.0)
        rotate(edit row, edit scratch[column..end])
      }

      scratch[column] = 0.0
    }
  }

  triangle
}

// Each row has its diagonal, and nothing else from column `end` on.
spec fn ends_by(triangle: [List<F64>], end: Int) -> Bool {
  every at, row in triangle { 1 <= row.size <= max(1, end - at) }
}

// Turns two rows together so that the first entry of `incoming` moves into `kept`.
simd fn rotate(edit kept: [F64], edit incoming: [F64]) {
  require kept.size == incoming.size, kept.size > 0

  radius = (kept[0] * kept[0] + incoming[0] * incoming[0]).sqrt()
  (cos, sin) = (kept[0] / radius, incoming[0] / radius)
  for at in 0..kept.size {
    (a, b) = (kept[at], incoming[at])
    kept[at] = cos * a + sin * b
    incoming[at] = cos * b - sin * a
  }
}

pub simd fn Factor.solve(self, take b: List<F64>) -> List<F64> {
  proved require b.size == @column_count()
  claim result.size == @column_count()

  var x = b
  for at, row in @rows {
    if x[at] == 0.0 { continue }
    solved = x[at] / row[0]
    x[at] = solved
    edit part = x[at..at + row.size]
    for offset in 1..row.size { part[offset] -= row[offset] * solved }
  }

  for at, row in reverse @rows {
    x[at] = (x[at] - math.dot(row[1..], x[at + 1..at + row.size])) / row[0]
  }

  x
}
