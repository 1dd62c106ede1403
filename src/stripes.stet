// Recognizes stripes. They match at every shift along themselves, so they have no smallest step
// in that direction.

import math { pi }
import ./fitting { leniency }
import ./mismatch { Mismatches }
import ./vector { Vector, floor_int, vector }

const ray_count = 720

// Returns a vector along the stripes, if the scan matches itself all along some line of shifts.
pub fn direction(mismatches: Mismatches, tolerance: F64) -> Vector? {
  // The lines end short of the limit, where a narrow scan would barely overlap its copy.
  var ends = rim(mismatches.limit.times(0.75)).filter(end => mismatches.between(end) <= tolerance)
  ends.sort_by(end => mismatches.between(end))
  ends.first_where(end => stays_within(mismatches, end, leniency * tolerance))
}

// Returns points a quarter of a pixel apart, on the bottom and the right of a rectangle around the
// origin. A line through the origin always crosses one of those sides.
fn rim(corner: Vector) -> List<Vector> {
  (across, down) = (floor_int(4.0 * corner.x), floor_int(4.0 * corner.y))
  var points = List<Vector>()
  for i in -across..=across { points.push(Vector { x: F64(i) / 4.0, y: corner.y }) }
  for i in -down..=down { points.push(Vector { x: corner.x, y: F64(i) / 4.0 }) }
  points
}

fn stays_within(mismatches: Mismatches, end: Vector, level: F64) -> Bool {
  count = floor_int(2.0 * end.length()) + 1
  for i in reverse 1..count {
    if mismatches.between(end.times(F64(i) / F64(count))) > level { return false }
  }

  true
}

// Returns a unit vector along the side of the scan that crosses the stripes most squarely.
pub fn side_across(along: Vector) -> Vector {
  if along.y.abs() > along.x.abs() { vector(1, 0) } else { vector(0, 1) }
}

// The shape of the dip around no shift, which is a trough if it's narrow. It reaches `length`
// smoothed pixels in its longest direction, which is a unit vector, and `width` in its shortest.
pub data Trough { direction: Vector, length: F64, width: F64 }

// Follows rays out from no shift, a quarter of a degree apart, until each rises above `level`.
pub fn Trough.of(mismatches: Mismatches, level: F64) -> Trough {
  var rays = List.filled_by(ray_count, i => {
    angle = pi * F64(i) / F64(ray_count)
    Vector { x: angle.cos(), y: angle.sin() }
  })

  var length = 0.25, width = 0.25
  loop {
    further = 1.05 * length
    inside = rays.filter(ray => {
      mismatches.covers(ray.times(further)) and mismatches.between(ray.times(further)) <= level
    })

    if inside.is_empty() { break }
    if inside.size == ray_count { width = further }
    rays = inside
    length = further
  }

  best = rays.min_by(ray => mismatches.between(ray.times(length))) else panic("a ray is left")
  Trough { direction: best, length, width }
}

// Stripes make a long, narrow trough, even if they waver or a motif interrupts them.
pub fn Trough.is_narrow(self) -> Bool { @length >= 8.0 * @width }

// Enough to cross a stripe or two, for stripes that show no period.
pub fn Trough.rough_period(self) -> F64 { 16.0 * @width }

pub fn Trough.sideways(self) -> Vector { Vector { x: @direction.y, y: -@direction.x } }
