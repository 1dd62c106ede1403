// Decides what may be reported of a print's repeat.

import ./frame { Axis, Frame }
import ./tile { Grid, Step }
import ./units { millimeters_per_inch }

// The repeat in one direction.
pub data Measurement {
  // The step from one tile of a preview to the next, including any drop or shift.
  step: Step,
  // The size of the repeat in this direction, before it was rounded to whole pixels.
  millimeters: F64,
}

pub type Layout = unknown | straight | half_drop | other_drop | brick | stripes

pub data Measurements { across: Measurement?, along: Measurement?, layout: Layout }

// The millimeters come to these whole pixels at this scale, as in `rounds_to`. It has its own
// length for an inch, so that a slip in the code's is caught.
pub spec fn is_to_scale(millimeters: F64, pixels: Int, dots_per_inch: F64) -> Bool {
  if pixels > 1 << 32 or not (1.0 <= dots_per_inch <= 1e9) { return true }
  (max(millimeters / 25.4 * dots_per_inch, 1.0) - F64(pixels)).abs() <= 0.51
}

// The size, if there is one, comes to a whole number of pixels that fits twice into `extent`.
pub spec fn fits_twice(millimeters: F64?, extent: Int, dots_per_inch: F64) -> Bool {
  size = millimeters else return true
  any pixels in 1..=extent / 2 { is_to_scale(size, pixels, dots_per_inch) }
}

// The layout is true of the steps that are reported with it, and stripes never get two sizes.
pub spec fn describes(layout: Layout, across: Measurement?, along: Measurement?) -> Bool {
  if across is some(right) and along is some(down) {
    (drop, shift, height) = (right.step.y, down.step.x, down.step.y)
    is_half = drop > 0 and height - 1 <= 2 * drop <= height + 1
    match layout {
      :straight => drop == 0 and shift == 0
      :half_drop => is_half and shift == 0
      :other_drop => drop > 0 and not is_half and shift == 0
      :brick => drop == 0 and shift > 0
      :stripes | :unknown => false
    }
  } else {
    layout is :stripes | :unknown
  }
}

// As much of that as is left in a page's pixels. There a drop or a shift may round to none, and any
// drop to a half.
pub spec fn roughly_describes(layout: Layout, across: Measurement?, along: Measurement?) -> Bool {
  if across is some(right) and along is some(down) {
    (drop, shift, height) = (right.step.y, down.step.x, down.step.y)
    match layout {
      :straight => drop == 0 and shift == 0
      :half_drop => height - 1 <= 2 * drop <= height + 1 and shift == 0
      :other_drop => shift == 0
      :brick => drop == 0
      :stripes | :unknown => false
    }
  } else {
    layout is :stripes | :unknown
  }
}

// A size is measured only if it fits twice into the most pixels that any row keeps, or any column.
pub fn measure(
  frame: Frame,
  fullest_row: Int,
  fullest_column: Int,
  dots_per_inch: F64,
) -> Measurements {
  claim describes(result.layout, result.across, result.along)
  claim (result.across is not none)
    == (frame.across.run is :repeats and 2 * frame.grid.width <= fullest_row)
  claim (result.along is not none)
    == (frame.along.run is :repeats and 2 * frame.grid.height <= fullest_column)
  claim if result.across is some(across) { across.step == frame.grid.across() }
  claim if result.along is some(along) { along.step == frame.grid.along() }
  claim if result.across is some(across) {
    is_to_scale(across.millimeters, across.step.x, dots_per_inch)
  }

  claim if result.along is some(along) {
    is_to_scale(along.millimeters, along.step.y, dots_per_inch)
  }

  claim fits_twice(result.across?.millimeters, fullest_row, dots_per_inch)
  claim fits_twice(result.along?.millimeters, fullest_column, dots_per_inch)

  grid = frame.grid
  across = measurement(frame.across, grid.across(), fullest_row / grid.width, dots_per_inch)
  along = measurement(frame.along, grid.along(), fullest_column / grid.height, dots_per_inch)
  layout = if frame.across.run is :never_changes or frame.along.run is :never_changes {
    Layout.stripes
  } else if across is none or along is none {
    Layout.unknown
  } else {
    layout_of(grid)
  }

  Measurements { across, along, layout }
}

fn measurement(axis: Axis, step: Step, repeats_shown: Int, dots_per_inch: F64) -> Measurement? {
  if axis.run is not :repeats or repeats_shown < 2 { return none }
  Measurement { step, millimeters: axis.size * millimeters_per_inch / dots_per_inch }
}

fn layout_of(grid: Grid) -> Layout {
  if grid.shift != 0 { return :brick }
  if grid.drop == 0 { return :straight }
  if grid.is_half_drop() { :half_drop } else { :other_drop }
}
