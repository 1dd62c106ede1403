// Turns a lattice into an upright grid of whole pixels, and says where that lies in the scan.

import ./fitting { Fit }
import ./grain { Columns, is_slanted, is_upright, slack }
import ./lattice { Lattice, basic_steps }
import ./tile { Grid, as_half }
import ./vector { Vector, round_int }

// What the print does in one direction. If it doesn't repeat, the tile holds all that was scanned.
pub type Run = repeats | never_repeats | never_changes

// One direction of the tile. Its step and its size are in fractions of the scan's pixels.
pub data Axis { run: Run, step: Vector, size: F64 }

pub type Frame {
  pub readonly grid: Grid,
  pub readonly across: Axis,
  pub readonly along: Axis,
  pub readonly mismatch: F64,
  // Where the tile starts in the scan, if it has to lie on one stretch of it.
  pub readonly origin: Vector? = none,
}
  // The tile's whole pixels and the sizes that are quoted never part ways.
  claim rounds_to(@across.size, @grid.width) and rounds_to(@along.size, @grid.height)

// A size is half a pixel from its whole pixels at most, though a tile is never narrower than one.
// The limit on the pixels keeps the rounding of floats far below that.
spec fn rounds_to(size: F64, pixels: Int) -> Bool {
  pixels > 1 << 32 or (max(size, 1.0) - F64(pixels)).abs() <= 0.501
}

// The drop and the shift are in whole pixels.
pub fn Frame.new(across: Axis, along: Axis, mismatch: F64, drop: Int = 0, shift: Int = 0) -> Frame {
  grid = Grid { width: whole_size(across.size), height: whole_size(along.size), drop, shift }
  Frame { grid, across, along, mismatch }
}

// `extent` is the most pixels that a row of the scan keeps, and a column.
pub fn Frame.of(found: Lattice, extent: Vector) -> Frame? {
  match found {
    :empty => none
    :line(only) => strip(only.step, extent, only.mismatch)
    :plane(first, second) => {
      plane(first.step, second.step, extent, max(first.mismatch, second.mismatch))
    }
  }
}

// Frames straight stripes, given any step from one of their repeats to the next.
pub fn Frame.of_stripes(direction: Vector, across: Fit, extent: Vector) -> Frame? {
  claim if result is some(frame) and across.mismatch >= 0.0 { frame.mismatch == across.mismatch }

  // The steps straight across the scan and straight down it.
  area = across.step.cross(direction).abs()
  (width, height) = (area / direction.y.abs(), area / direction.x.abs())
  if is_slanted(direction) {
    shown_twice = [Vector { x: width, y: 0.0 }, Vector { x: 0.0, y: height }].filter(
      step => 2.0 * step.x.round() <= extent.x and 2.0 * step.y.round() <= extent.y
    )
    return Frame.of(basic_steps(shown_twice.map(step => Fit { ..across, step })), extent)
  }

  if is_upright(direction) {
    return upright_stripes(direction, width, extent, across.mismatch)
  }

  upright_stripes(direction.transposed(), height, extent.transposed(), across.mismatch).transposed()
}

// Averaging along stripes that waver would blur them. So near a side of the scan, they're framed as
// a print that repeats only at right angles to them. `direction` is a unit vector.
pub fn Frame.of_wavering_stripes(direction: Vector, across: Fit, extent: Vector) -> Frame? {
  claim if result is some(frame) and across.mismatch >= 0.0 { frame.mismatch == across.mismatch }

  if is_slanted(direction) { return Frame.of_stripes(direction, across, extent) }

  strip(across.step.minus(direction.times(across.step.dot(direction))), extent, across.mismatch)
}

// Returns a frame that's `length` pixels long in the direction that has no step.
pub fn Frame.resized(self, length: Int, origin: Vector? = none) -> Frame {
  Frame { ..Frame(@across.resized(length), @along.resized(length), @mismatch), origin }
}

fn Axis.resized(self, length: Int) -> Axis {
  if @run is :repeats { return self }
  Axis { run: @run, step: @step.times(F64(length) / @size), size: F64(length) }
}

// Returns the moves in the scan that go one pixel right and one pixel down in the tile.
pub fn Frame.pixel_steps(self) -> (Vector, Vector) {
  right = @across.step.times(1.0 / F64(@grid.width))
  down = @along.step.times(1.0 / F64(@grid.height))
  (
    right.minus(down.times(F64(@grid.drop) / F64(@grid.width))),
    down.minus(right.times(F64(@grid.shift) / F64(@grid.height))),
  )
}

// Returns how far the cloth is turned clockwise in the scan, by the step that follows its grain.
pub fn Frame.tilt_degrees(self) -> F64 {
  (across, along) = (@across.step, @along.step)
  is_along = @grid.shift == 0 and @across.run is not :never_changes
  angle = if is_along { (0.0 - along.x).atan2(along.y) } else { across.y.atan2(across.x) }
  angle.to_degrees()
}

fn Frame.transposed(self) -> Frame {
  grid = Grid { width: @grid.height, height: @grid.width, drop: @grid.shift, shift: @grid.drop }
  across = Axis { ..@along, step: @along.step.transposed() }
  along = Axis { ..@across, step: @across.step.transposed() }
  Frame { ..self, grid, across, along }
}

fn plane(first: Vector, second: Vector, extent: Vector, mismatch: F64) -> Frame {
  claim identical(result.mismatch, mismatch)

  match grain.of_lattice(first, second) {
    :columns(columns) => of_columns(columns, extent, mismatch)
    :rows(turned) => of_columns(turned, extent.transposed(), mismatch).transposed()
  }
}

fn of_columns(columns: Columns, extent: Vector, mismatch: F64) -> Frame {
  Columns { along, neighbor, width, height, drop_share } = columns

  // Of the steps into the next column, take the one that drops by less than a tile.
  is_level = (drop_share - drop_share.round()).abs() * height <= max(0.5, slack(width, height, 1.0))
  excess = if is_level { drop_share.round() } else { drop_share.floor() }
  across = neighbor.minus(along.times(excess))
  drop = if is_level { 0 } else { whole_drop(drop_share - excess, width, height) }
  Frame(
    across: Axis { run: :repeats, step: settled(across, extent), size: width },
    along: Axis { run: :repeats, step: settled(along, extent), size: height },
    mismatch: mismatch,
    drop: drop,
  )
}

// Returns a drop in whole pixels. One that's nearly a half is made a half.
fn whole_drop(share: F64, width: F64, height: F64) -> Int {
  pixels = whole_size(height)
  drop = round_int(share * F64(pixels)).clamp(0, pixels - 1)
  is_nearly_half = (share - 0.5).abs() * height <= slack(width, height, 1.0)
  if is_nearly_half { as_half(drop, pixels) } else { drop }
}

// Frames a print that repeats in one direction only.
fn strip(step: Vector, extent: Vector, mismatch: F64) -> Frame? {
  claim if result is some(frame) { identical(frame.mismatch, mismatch) }

  if is_slanted(step) { return none }
  if not is_upright(step) { return tall_strip(step, extent, mismatch) }
  tall_strip(step.transposed(), extent.transposed(), mismatch).transposed()
}

fn tall_strip(step: Vector, extent: Vector, mismatch: F64) -> Frame {
  across = settled(if step.x < 0.0 { step.times(-1.0) } else { step }, extent)
  width = across.length()
  down = Vector { x: -across.y / width, y: across.x / width }

  // The tallest tile that lies wholly on the scan.
  room = min((extent.y - across.y.abs()) / down.y, (extent.x - across.x) / down.x.abs())
  height = whole_size(room.floor())
  Frame(
    across: Axis { run: :repeats, step: across, size: width },
    along: Axis { run: :never_repeats, step: down.times(F64(height)), size: F64(height) },
    mismatch: mismatch,
  )
}

// A tile of stripes could be any height, so it's square if the scan is tall enough.
fn upright_stripes(direction: Vector, period: F64, extent: Vector, mismatch: F64) -> Frame {
  down = direction.times((if direction.y < 0.0 { -1.0 } else { 1.0 }) / direction.length())
  width = period * down.y
  height = whole_size(min(width, extent.y))
  Frame(
    across: Axis {
      run: :repeats,
      step: settled(Vector { x: period, y: 0.0 }, extent),
      size: width,
    },
    along: Axis { run: :never_changes, step: down.times(F64(height)), size: F64(height) },
    mismatch: mismatch,
  )
}

// Rounds each coordinate that would drift by under a quarter of a pixel over the whole scan. Then
// a print that repeats at whole pixels is copied exactly, and isn't blurred.
fn settled(step: Vector, extent: Vector) -> Vector {
  allowed = 0.25 * min(0.5, max(step.x.abs() / extent.x, step.y.abs() / extent.y))
  Vector { x: rounded_within(step.x, allowed), y: rounded_within(step.y, allowed) }
}

fn rounded_within(number: F64, allowed: F64) -> F64 {
  if (number - number.round()).abs() <= allowed { number.round() } else { number }
}

pub fn whole_size(size: F64) -> Int {
  claim rounds_to(size, result)

  max(1, round_int(size))
}
