// Where the straightened cloth lies in the scan, and which of its tiles may touch the scan.

import ./frame { Frame, Run }
import ./vector { Vector, floor_int }

// A scan of exactly two repeats may be a pixel short of a whole tile. So points this far outside it
// take the color of its border.
pub const overhang = 2.0

pub data Placement { origin: Vector, right: Vector, down: Vector, columns: Span, rows: Span }

// Both ends are included.
pub data Span { first: Int, last: Int }

// `size` is the scan's width and height.
pub fn Placement.of(size: Vector, frame: Frame) -> Placement {
  (right, down) = frame.pixel_steps()
  diagonal = right.times(F64(frame.grid.width)).plus(down.times(F64(frame.grid.height)))

  // Unless the frame says otherwise, the first tile is in the middle, on a whole pixel.
  corner = size.minus(diagonal).times(0.5)
  origin = frame.origin else Vector { x: corner.x.floor(), y: corner.y.floor() }

  (half_x, half_y) = (size.x / 2.0 + overhang + 1.0, size.y / 2.0 + overhang + 1.0)
  area = right.cross(down)
  reach_x = (half_x * down.y.abs() + half_y * down.x.abs()) / area
  reach_y = (half_x * right.y.abs() + half_y * right.x.abs()) / area
  columns = span(frame.across.run, reach_x / F64(frame.grid.width))
  rows = span(frame.along.run, reach_y / F64(frame.grid.height))
  Placement { origin, right, down, columns, rows }
}

// Returns the tiles within `reach` tiles of the first one's middle, even after a drop or a shift.
fn span(run: Run, reach: F64) -> Span {
  if run is :never_repeats { return Span { first: 0, last: 0 } }
  Span { first: floor_int(0.5 - reach) - 1, last: floor_int(0.5 + reach) }
}
