// Draws dots in straight or dropped columns. Lengths are in pixels, four to the millimeter.

import fabric { Rgb }
import /src/cloth { cream, navy, past_nearest, red }
import /src/vector { Vector, floor_int }

// A dot in the middle of each cell.
pub data Dots {
  width: F64,
  height: F64,
  radius: F64,
  // How much lower each column is than the last.
  drop: F64 = 0.0,
  // The weft falls by this share of the way that it goes across.
  slope: F64 = 0.0,
  // With any, a dot is a flower.
  petals: F64 = 0.0,
  ground: Rgb = cream,
  // The rows take these in turn.
  inks: [Rgb; 2] = [navy, navy],
}

// A half-drop of 14 by 20 mm.
pub const usual_dots = Dots { width: 56.0, height: 80.0, radius: 10.0, drop: 40.0 }

// Dots 20 mm apart, whose rows are navy and red in turn.
pub const alternating = Dots { width: 80.0, height: 80.0, radius: 16.0, inks: [navy, red] }

pub fn Dots.color(self, point: Vector) -> Rgb {
  if not @covers(point) { return @ground }
  @inks[floor_int(@down_column(point) / @height).floor_mod(2)]
}

// Returns whether a point is on a dot.
pub fn Dots.covers(self, point: Vector) -> Bool {
  offset = Vector {
    x: past_nearest(point.x - @width / 2.0, @width),
    y: past_nearest(@down_column(point) - @height / 2.0, @height),
  }

  if @petals == 0.0 { return offset.length() <= @radius }
  offset.length() <= @radius * (0.6 + 0.4 * (@petals * offset.y.atan2(offset.x) / 2.0).cos().abs())
}

// Returns how far a point is below the start of its column's first cell.
fn Dots.down_column(self, point: Vector) -> F64 {
  point.y - @slope * point.x - @drop * (point.x / @width).floor()
}
