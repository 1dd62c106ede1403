// Turns a lattice into an upright grid of whole pixels, and says where that lies in the scan.

import ./fitting { Fit }
import ./lattice { Lattice, basic_steps, short_steps }
import ./tile { Grid }
import ./vector { Vector, round_int }

// Weaving and printing leave a cloth up to about 3% out of square.
const out_of_square = 0.03

// Stripes or a lone step that are further than this from both of the scan's sides are slanted by
// design, and not by how the swatch was laid.
const greatest_tilt_degrees = 10.0

// How far a swatch usually lies from straight.
const usual_tilt_degrees = 2.0

// A swatch is to be laid within 5° of straight. Each of these limits has a little to spare, since
// what's compared with it was measured.
const laid_tilt_degrees = 5.5

// In a repeat of more than ten times its column's width, a slope can pass for another drop.
const tallest_sloping = 10.25

// A straight repeat, or a drop of a half, a third or a quarter, is level after this many columns.
const common_columns = 4

// A narrow drop is level after up to this many. One of those at 4° may be another at -3°, so
// they're only looked for within 3° of straight, on square cloth.
const most_columns = 8
const narrow_tilt_degrees = 3.25

// What the print does in one direction. If it doesn't repeat, the tile holds all that was scanned.
pub type Run = repeats | never_repeats | never_changes

// One direction of the tile. Its step and its size are in fractions of the scan's pixels.
pub data Axis { run: Run, step: Vector, size: F64 }

pub type Frame {
  pub readonly grid: Grid,
  pub readonly across: Axis,
  pub readonly along: Axis,
  pub readonly mismatch: F64,
  // Where the tile starts in the scan, if it has to lie on one stretch of it.
  pub readonly origin: Vector? = none,
}
  // The tile's whole pixels and the sizes that are quoted never part ways.
  claim rounds_to(@across.size, @grid.width) and rounds_to(@along.size, @grid.height)

// A size is half a pixel from its whole pixels at most, though a tile is never narrower than one.
// The limit on the pixels keeps the rounding of floats far below that.
spec fn rounds_to(size: F64, pixels: Int) -> Bool {
  pixels > 1 << 32 or (max(size, 1.0) - F64(pixels)).abs() <= 0.501
}

// The drop and the shift are in whole pixels.
pub fn Frame.new(across: Axis, along: Axis, mismatch: F64, drop: Int = 0, shift: Int = 0) -> Frame {
  grid = Grid { width: whole_size(across.size), height: whole_size(along.size), drop, shift }
  Frame { grid, across, along, mismatch }
}

// `extent` is the scan's width and height.
pub fn Frame.of(found: Lattice, extent: Vector) -> Frame? {
  match found {
    :empty => none
    :line(only) => strip(only.step, extent, only.mismatch)
    :plane(first, second) => {
      plane(first.step, second.step, extent, max(first.mismatch, second.mismatch))
    }
  }
}

// Frames straight stripes, given any step from one of their repeats to the next.
pub fn Frame.of_stripes(direction: Vector, across: Fit, extent: Vector) -> Frame? {
  claim if result is some(frame) and across.mismatch >= 0.0 { frame.mismatch == across.mismatch }

  // The steps straight across the scan and straight down it.
  area = across.step.cross(direction).abs()
  (width, height) = (area / direction.y.abs(), area / direction.x.abs())
  if is_slanted(direction) {
    shown_twice = [Vector { x: width, y: 0.0 }, Vector { x: 0.0, y: height }].filter(
      step => 2.0 * step.x.round() <= extent.x and 2.0 * step.y.round() <= extent.y
    )
    return Frame.of(basic_steps(shown_twice.map(step => Fit { ..across, step })), extent)
  }

  if is_upright(direction) {
    return upright_stripes(direction, width, extent, across.mismatch)
  }

  upright_stripes(direction.transposed(), height, extent.transposed(), across.mismatch).transposed()
}

// Averaging along stripes that waver would blur them. So near a side of the scan, they're framed as
// a print that repeats only at right angles to them. `direction` is a unit vector.
pub fn Frame.of_wavering_stripes(direction: Vector, across: Fit, extent: Vector) -> Frame? {
  claim if result is some(frame) and across.mismatch >= 0.0 { frame.mismatch == across.mismatch }

  if is_slanted(direction) { return Frame.of_stripes(direction, across, extent) }

  strip(across.step.minus(direction.times(across.step.dot(direction))), extent, across.mismatch)
}

// Returns a frame that's `length` pixels long in the direction that has no step.
pub fn Frame.resized(self, length: Int, origin: Vector? = none) -> Frame {
  Frame { ..Frame(@across.resized(length), @along.resized(length), @mismatch), origin }
}

fn Axis.resized(self, length: Int) -> Axis {
  if @run is :repeats { return self }
  Axis { run: @run, step: @step.times(F64(length) / @size), size: F64(length) }
}

// Returns the moves in the scan that go one pixel right and one pixel down in the tile.
pub fn Frame.pixel_steps(self) -> (Vector, Vector) {
  right = @across.step.times(1.0 / F64(@grid.width))
  down = @along.step.times(1.0 / F64(@grid.height))
  (
    right.minus(down.times(F64(@grid.drop) / F64(@grid.width))),
    down.minus(right.times(F64(@grid.shift) / F64(@grid.height))),
  )
}

// Returns how far the cloth is turned clockwise in the scan, by the step that follows its grain.
pub fn Frame.tilt_degrees(self) -> F64 {
  (across, along) = (@across.step, @along.step)
  is_along = @grid.shift == 0 and @across.run is not :never_changes
  angle = if is_along { (0.0 - along.x).atan2(along.y) } else { across.y.atan2(across.x) }
  angle.to_degrees()
}

fn Frame.transposed(self) -> Frame {
  grid = Grid { width: @grid.height, height: @grid.width, drop: @grid.shift, shift: @grid.drop }
  across = Axis { ..@along, step: @along.step.transposed() }
  along = Axis { ..@across, step: @across.step.transposed() }
  Frame { ..self, grid, across, along }
}

fn plane(first: Vector, second: Vector, extent: Vector, mismatch: F64) -> Frame {
  claim identical(result.mismatch, mismatch)

  steps = short_steps(first, second)
  area = first.cross(second).abs()

  usual = short_steps(first, second, most_columns).filter(step => is_usual_grain(step, steps, area))
  if usual.min_by(step => step.length()) is some(step) {
    return columns(step, steps, area, extent, mismatch)
  }

  grain = steps.min_by(step => doubt(step, steps, area)) else panic("a lattice has steps")
  if is_upright(grain) { return columns(grain, steps, area, extent, mismatch) }

  // Lengths are quoted by the step straight along the cloth, so columns are preferred to rows.
  if square_to(grain, steps, area) is some(step) {
    return columns(step, steps, area, extent, mismatch)
  }

  turned = steps.map(step => step.transposed())
  columns(grain.transposed(), turned, area, extent.transposed(), mismatch).transposed()
}

// Returns whether columns along a step make a common layout or a narrow drop, on a swatch that was
// laid as it should be. The same lattice may be a brick at another tilt, but that's less likely.
fn is_usual_grain(grain: Vector, steps: [Vector], area: F64) -> Bool {
  tilt = degrees_off_side(grain)
  if not is_upright(grain) or tilt > laid_tilt_degrees { return false }

  height = grain.length()
  width = area / height
  drop_share = next_column(grain, steps, area).dot(grain) / grain.dot(grain)
  for count in 1..=most_columns {
    (drops, weft) = (F64(count) * drop_share, F64(count) * width)
    slope = (drops - drops.round()).abs() * height / weft
    may_slope = count <= common_columns and height <= tallest_sloping * width
    if may_slope and slope <= out_of_square { return true }
    if tilt <= narrow_tilt_degrees and slope * height <= slack(height, weft, F64(count)) {
      return true
    }
  }

  false
}

// Returns a step into the next column to the right of those that run down along this one.
fn next_column(along: Vector, steps: [Vector], area: F64) -> Vector {
  steps.min_by(step => (step.cross(along) - area).abs()) else panic("a lattice has steps")
}

// How unlikely it is that a step follows the cloth's threads. Some long step lies near a side of
// the scan by chance, so length counts against it. A corner that's square, as in a straight repeat
// or a drop of a half, a third or a quarter, is seldom chance.
fn doubt(step: Vector, steps: [Vector], area: F64) -> F64 {
  tilt = degrees_off_side(step)
  has_corner = square_to(step, steps, area) is some(other) and step.cross(other).abs() < 4.5 * area
  factor = if has_corner and tilt <= greatest_tilt_degrees { 1.0 } else { 8.0 }
  factor * (tilt + usual_tilt_degrees) * step.dot(step)
}

// Returns the shortest step that's at right angles to the grain.
fn square_to(grain: Vector, steps: [Vector], area: F64) -> Vector? {
  squares = steps.filter(step => {
    rows = (grain.cross(step).abs() / area).round()
    miss = step.dot(grain).abs() / grain.length()
    rows >= 1.0 and miss <= slack(step.length(), grain.length(), rows)
  })

  squares.min_by(step => step.length())
}

// Lays a lattice out in columns that run along one of its steps.
fn columns(grain: Vector, steps: [Vector], area: F64, extent: Vector, mismatch: F64) -> Frame {
  along = if grain.y < 0.0 { grain.times(-1.0) } else { grain }
  neighbor = next_column(along, steps, area)
  height = along.length()
  width = area / height

  // Of the steps into the next column, take the one that drops by less than a tile.
  drop_share = neighbor.dot(along) / along.dot(along)
  is_level = (drop_share - drop_share.round()).abs() * height <= max(0.5, slack(width, height, 1.0))
  excess = if is_level { drop_share.round() } else { drop_share.floor() }
  across = neighbor.minus(along.times(excess))
  drop = if is_level { 0 } else { whole_drop(drop_share - excess, width, height) }
  Frame(
    across: Axis { run: :repeats, step: settled(across, extent), size: width },
    along: Axis { run: :repeats, step: settled(along, extent), size: height },
    mismatch: mismatch,
    drop: drop,
  )
}

// Returns a drop in whole pixels. One that's nearly a half is made a half.
fn whole_drop(share: F64, width: F64, height: F64) -> Int {
  pixels = whole_size(height)
  drop = round_int(share * F64(pixels)).clamp(0, pixels - 1)
  is_half = (share - 0.5).abs() * height <= slack(width, height, 1.0)
  if is_half and (2 * drop - pixels).abs() > 1 { pixels / 2 } else { drop }
}

// Frames a print that repeats in one direction only.
fn strip(step: Vector, extent: Vector, mismatch: F64) -> Frame? {
  claim if result is some(frame) { identical(frame.mismatch, mismatch) }

  if is_slanted(step) { return none }
  if not is_upright(step) { return tall_strip(step, extent, mismatch) }
  tall_strip(step.transposed(), extent.transposed(), mismatch).transposed()
}

fn tall_strip(step: Vector, extent: Vector, mismatch: F64) -> Frame {
  across = settled(if step.x < 0.0 { step.times(-1.0) } else { step }, extent)
  width = across.length()
  down = Vector { x: -across.y / width, y: across.x / width }

  // The tallest tile that lies wholly on the scan.
  room = min((extent.y - across.y.abs()) / down.y, (extent.x - across.x) / down.x.abs())
  height = whole_size(room.floor())
  Frame(
    across: Axis { run: :repeats, step: across, size: width },
    along: Axis { run: :never_repeats, step: down.times(F64(height)), size: F64(height) },
    mismatch: mismatch,
  )
}

// A tile of stripes could be any height, so it's square if the scan is tall enough.
fn upright_stripes(direction: Vector, period: F64, extent: Vector, mismatch: F64) -> Frame {
  down = direction.times((if direction.y < 0.0 { -1.0 } else { 1.0 }) / direction.length())
  width = period * down.y
  height = whole_size(min(width, extent.y))
  Frame(
    across: Axis {
      run: :repeats,
      step: settled(Vector { x: period, y: 0.0 }, extent),
      size: width,
    },
    along: Axis { run: :never_changes, step: down.times(F64(height)), size: F64(height) },
    mismatch: mismatch,
  )
}

// How far a step of this length, over `count` columns or rows, may miss a whole number of periods
// and still count as square to them. The more it crosses, the likelier a near miss is by chance.
fn slack(length: F64, period: F64, count: F64) -> F64 {
  min(out_of_square * length, period / (4.0 * count * count))
}

// Rounds each coordinate that would drift by under a quarter of a pixel over the whole scan. Then
// a print that repeats at whole pixels is copied exactly, and isn't blurred.
fn settled(step: Vector, extent: Vector) -> Vector {
  allowed = 0.25 * min(0.5, max(step.x.abs() / extent.x, step.y.abs() / extent.y))
  Vector { x: rounded_within(step.x, allowed), y: rounded_within(step.y, allowed) }
}

fn rounded_within(number: F64, allowed: F64) -> F64 {
  if (number - number.round()).abs() <= allowed { number.round() } else { number }
}

pub fn whole_size(size: F64) -> Int {
  claim rounds_to(size, result)

  max(1, round_int(size))
}

fn is_upright(step: Vector) -> Bool { step.y.abs() > step.x.abs() }

pub fn is_slanted(step: Vector) -> Bool { degrees_off_side(step) > greatest_tilt_degrees }

fn degrees_off_side(step: Vector) -> F64 {
  min(step.x.abs(), step.y.abs()).atan2(max(step.x.abs(), step.y.abs())).to_degrees()
}
