// Chooses a lattice's grain, which is the step that follows the cloth's threads.
//
// One lattice can be read as a drop at one tilt, or as another drop or a brick at another.
// README.md promises some of those readings, so the choice has two stages:
// 1. If any step makes columns of a promised `Family`, the shortest such step is the grain.
// 2. Otherwise no reading is sure, and the step with the least `penalty` is the best guess.

import ./lattice { short_steps }
import ./vector { Vector }

// The layouts that keep their sizes. Each is level again within `level_after` columns, on a swatch
// that lies within `tilt_degrees` of straight. README.md promises 5° and 3°, and these have a
// little to spare, since what's compared with them was measured.
table Family | level_after: Int | tilt_degrees: F64 {
  // A straight repeat, or a drop of a half, a third or a quarter. Its weft may slope.
  common     | 4                | 5.5
  // A drop of down to an eighth, on square cloth. One of those at 4° may be another at -3°.
  narrow     | 8                | 3.25
}

// Weaving and printing leave a cloth up to about 3% out of square.
const out_of_square = 0.03

// In a repeat of more than ten times its column's width, a slope can pass for another drop.
const tallest_sloping = 10.25

// Stripes or a lone step that are further than this from both of the scan's sides are slanted by
// design, and not by how the swatch was laid.
const slant_degrees = 10.0

// If a drop is level after n columns, its grain is a sum of at most n of each of the two shortest
// steps. So the first stage needs this many terms to find every promised grain.
const promised_terms = Family.narrow.level_after

// A guess uses fewer, which still take in every common layout with two to spare. Each longer step
// is one more that may lie near a side of the scan by chance.
const guessed_terms = 6

// A swatch often lies about 2° off, so a smaller tilt says little more for a step. The penalty adds
// this to every tilt.
const penalty_offset = 2.0

// A square corner is seldom chance, so a step without one gets this many times the penalty. At the
// same tilt, it then has to be about a third as long to win.
const no_corner_factor = 8.0

// A lattice that's laid out in columns.
pub data Columns {
  // The step down a column, and a step into the next column to its right.
  along: Vector,
  neighbor: Vector,
  width: F64,
  height: F64,
  // How many times `height` lower that neighbor is.
  drop_share: F64,
}

// A brick's rows are given as columns, with across and down exchanged.
pub type Grain = columns(Columns) | rows(Columns)

// A lattice's short steps, and the area of its cell.
type Steps { all: List<Vector>, area: F64 }

// Returns the grain of the lattice that two steps make.
pub fn of_lattice(first: Vector, second: Vector) -> Grain {
  steps = Steps { all: short_steps(first, second, guessed_terms), area: first.cross(second).abs() }
  promised = short_steps(first, second, promised_terms).filter(step => steps.is_promised(step))
  shortest = promised.min_by(step => step.length()) else return steps.best_guess()
  :columns(steps.columns_down(shortest))
}

// Returns whether columns along a step make a layout of either family. The same lattice may be a
// brick at another tilt, but that's less likely.
fn Steps.is_promised(self, step: Vector) -> Bool {
  tilt = degrees_off_side(step)
  is_upright(step)
    and Family.all.any(family => tilt <= family.tilt_degrees and family.has(@columns_along(step)))
}

fn Family.has(self, columns: Columns) -> Bool {
  Columns { width, height, drop_share, .. } = columns
  for count in 1..=@level_after {
    (drops, weft) = (F64(count) * drop_share, F64(count) * width)
    slope = (drops - drops.round()).abs() * height / weft
    is_level = match self {
      :common => height <= tallest_sloping * width and slope <= out_of_square
      :narrow => slope * height <= slack(height, weft, F64(count))
    }

    if is_level { return true }
  }

  false
}

fn Steps.best_guess(self) -> Grain {
  thread = @all.min_by(step => @penalty(step)) else panic("a lattice has steps")
  if is_upright(thread) { return :columns(@columns_down(thread)) }

  // Lengths are quoted by the step straight along the cloth, so columns are preferred to rows.
  if @square_to(thread) is some(step) { return :columns(@columns_down(step)) }
  turned = Steps { all: @all.map(step => step.transposed()), area: @area }
  :rows(turned.columns_down(thread.transposed()))
}

// How unlikely it is that a step follows the cloth's threads. Some long step lies near a side of
// the scan by chance, so length counts against it, as tilt does.
fn Steps.penalty(self, step: Vector) -> F64 {
  factor = if @has_corner(step) and not is_slanted(step) { 1.0 } else { no_corner_factor }
  factor * (degrees_off_side(step) + penalty_offset) * step.dot(step)
}

// Returns whether a step is square to another that crosses as few columns as a common layout's.
fn Steps.has_corner(self, step: Vector) -> Bool {
  // Two steps span a whole number of cells, so the half only allows for rounding.
  most_cells = F64(Family.common.level_after) + 0.5
  @square_to(step) is some(other) and step.cross(other).abs() < most_cells * @area
}

// Returns the shortest step that's at right angles to this one.
fn Steps.square_to(self, thread: Vector) -> Vector? {
  squares = @all.filter(step => {
    rows = (thread.cross(step).abs() / @area).round()
    miss = step.dot(thread).abs() / thread.length()
    rows >= 1.0 and miss <= slack(step.length(), thread.length(), rows)
  })

  squares.min_by(step => step.length())
}

// Returns the columns along a step or its opposite, whichever goes down the scan.
fn Steps.columns_down(self, step: Vector) -> Columns {
  @columns_along(if step.y < 0.0 { step.times(-1.0) } else { step })
}

fn Steps.columns_along(self, along: Vector) -> Columns {
  neighbor =
    @all.min_by(step => (step.cross(along) - @area).abs()) else panic("a lattice has steps")
  height = along.length()
  drop_share = neighbor.dot(along) / along.dot(along)
  Columns { along, neighbor, width: @area / height, height, drop_share }
}

// How far a step of this length, over `count` columns or rows, may miss a whole number of periods
// and still count as square to them. The more it crosses, the likelier a near miss is by chance.
pub fn slack(length: F64, period: F64, count: F64) -> F64 {
  min(out_of_square * length, period / (4.0 * count * count))
}

pub fn is_upright(step: Vector) -> Bool { step.y.abs() > step.x.abs() }

pub fn is_slanted(step: Vector) -> Bool { degrees_off_side(step) > slant_degrees }

fn degrees_off_side(step: Vector) -> F64 {
  min(step.x.abs(), step.y.abs()).atan2(max(step.x.abs(), step.y.abs())).to_degrees()
}
