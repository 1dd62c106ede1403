// Recognizes stripes. They match at every shift along themselves, so they have no smallest step
// in that direction.

import ./fitting { leniency }
import ./mismatch { Mismatches }
import ./vector { Vector, floor_int }

// Returns a vector along the stripes, if the scan matches itself all along some line of shifts.
pub fn direction(mismatches: Mismatches, tolerance: F64) -> Vector? {
  // The lines end short of the limit, where a narrow scan would barely overlap its copy.
  var ends = rim(mismatches.limit.times(0.75)).filter(end => mismatches.between(end) <= tolerance)
  ends.sort_by(end => mismatches.between(end))
  ends.first_where(end => stays_within(mismatches, end, leniency * tolerance))
}

// Returns points a quarter of a pixel apart, on the bottom and the right of a rectangle around the
// origin. A line through the origin always crosses one of those sides.
fn rim(corner: Vector) -> List<Vector> {
  (across, down) = (floor_int(4.0 * corner.x), floor_int(4.0 * corner.y))
  var points = List<Vector>()
  for i in -across..=across { points.push(Vector { x: F64(i) / 4.0, y: corner.y }) }
  for i in -down..=down { points.push(Vector { x: corner.x, y: F64(i) / 4.0 }) }
  points
}

fn stays_within(mismatches: Mismatches, end: Vector, level: F64) -> Bool {
  count = floor_int(2.0 * end.length()) + 1
  for i in reverse 1..count {
    if mismatches.between(end.times(F64(i) / F64(count))) > level { return false }
  }

  true
}
