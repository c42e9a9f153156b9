// Lattices whose joints were rounded, as a drawing or a game gives them. That puts slight kinks in
// their slanted runs of struts.
import struts { Frame, Growth, Lattice }
import ../src/samples { span, tilted }

type Rounding = decimals(Int) | to_f32

fn rounded(take lattice: Lattice, rounding: Rounding) -> Lattice {
  for edit joint in lattice.joints {
    joint = joint.map(part => match rounding {
      :decimals(places) => part.round_to(places)
      :to_f32 => F64(F32(part))
    })
  }

  lattice
}

fn last_stiffness(frame: Frame) -> F64 { frame.history[frame.history.size - 1].stiffness }

fn settle(edit growth: Growth) {
  while not growth.frame.is_settled() {
    expect growth.frame.history.size <= 5000
    growth.step()
  }
}

// A span with a weight on each joint between its pins.
fn deck(columns: Size, rows: Size, reach: Size) -> Lattice {
  span(columns, rows, reach, List.filled_by(columns - 2, at => at + 1))
}

test "a frame that a cut leaves hanging by its kinks goes on to settle" {
  (columns, rows, degrees, places, strut) = each((9, 4, 60.0, 5, 18), (12, 6, 40.0, 6, 62))
  var growth =
    Growth(rounded(tilted(deck(columns, rows, 1), degrees), :decimals(places)), 1_000_000)
  settle(edit growth)
  expect last_stiffness(growth.frame) > 1000.0
  growth.cut(strut)
  settle(edit growth)
  expect last_stiffness(growth.frame) < 0.001
}
