// How much of the kept cloth each shift lays on kept cloth.
//
// On a whole scan, a step that's shown twice compares every part of a repeat with another. Around a
// box it may compare only a sliver, which can match by chance.

import ./mask { Mask }
import ./vector { Vector, round_int }

pub type Pairing {
  area: F64,
  // How many pixels the row and the column of a typical kept pixel keep.
  breadth: Vector,
  // The pairs of pixels at each shift that doesn't go up. The middle of a row is straight down.
  counts: List<List<F32>>,
}

pub fn Pairing.new(kept: Mask, take counts: List<List<F32>>) -> Pairing {
  breadth = Vector { x: typical(kept.row_counts()), y: typical(kept.column_counts()) }
  Pairing { area: F64(kept.count()), breadth, counts }
}

fn typical(counts: [Int]) -> F64 {
  max(1.0, counts.sum(count => F64(count).powi(2)) / F64(max(1, counts.sum())))
}

// Returns the pairs at the nearest whole shift, which has to be within the reach.
pub fn Pairing.count(self, shift: Vector) -> F64 {
  (x, y) = (round_int(shift.x), round_int(shift.y))
  row = @counts[y.abs()]
  row[row.size / 2 + (if y < 0 { -x } else { x })]
}

// Returns the pairs that it takes to compare a whole repeat of this step. A rectangle of cloth that
// shows the step twice has at least as many.
pub fn Pairing.wanted(self, step: Vector) -> F64 {
  (across, down) = (min(0.5, step.x.abs() / @breadth.x), min(0.5, step.y.abs() / @breadth.y))
  max(1.0, @area * max(across, down) * (1.0 - min(across, down)))
}

// Returns how much of a repeat a step compares.
pub fn Pairing.support(self, step: Vector) -> F64 { @count(step) / @wanted(step) }
