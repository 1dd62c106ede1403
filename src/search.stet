// Chooses a scan's repeat.
//
// A motif on a regular ground spoils each of the ground's steps by about as much. If that's near
// the tolerance, a few of them fit by chance, and those are no repeat of the cloth. So the ground
// is judged by its own basic steps, and unless they all fit, a step has to carry the motif too.
//
// mismatch.stet says what a dip, a trough and a valley are.

part striped

import ./bands
import ./filling
import ./fitting { Fit, all_within, is_within, leniency }
import ./frame { Axis, Frame }
import ./grain { is_slanted }
import ./lattice { basic_steps }
import ./mask { Mask }
import ./mismatch { Mismatches }
import ./motif
import ./picture { Picture, Scan }
import ./rows { Valleys }
import ./smoothing
import ./stripes { Trough }
import ./vector { Vector, vector }
import ./wavering

// A shift that lays the motif on bare ground is worse by this many times the tolerance.
const motif_weight = 8.0

// A shift whose mismatch is this much above a neighbor's isn't as good a step.
const clearly_worse = 0.05

// A ridge between two dips may seem this many times as high as it is at whole pixels.
const ridge_margin = 1.25

// Each try rules out at least one step that fits by chance. It's rare to need a second.
const most_tries = 8

// How a scan matches its shifted copies, which is the same at every tolerance.
pub type Survey {
  // The most pixels that a row of the scan keeps, and a column. Two repeats have to fit in those.
  pub readonly fullest_row: Int,
  pub readonly fullest_column: Int,
  pub readonly dots_per_inch: F64,
  kept: read Mask?,
  picture: Picture,
  mismatches: Mismatches,
}

// Steps are in the pixels of the smoothed picture until they're framed.
type Search {
  picture: read Picture,
  mismatches: read Mismatches,
  extent: Vector,
  dots_per_inch: F64,
  tolerance: F64,
}

pub fn Survey.of(scan: Scan, fullest_row: Int, fullest_column: Int, dots_per_inch: F64) -> Survey {
  smoothed = smoothing.smooth(scan, dots_per_inch)
  mismatches = Mismatches.of(smoothed, fullest_row, fullest_column)
  Survey {
    fullest_row,
    fullest_column,
    dots_per_inch,
    kept: scan.kept,
    picture: smoothed.picture,
    mismatches,
  }
}

pub fn Survey.find_frame(self, tolerance: F64) -> Frame? {
  proved require 0.0 < tolerance < 1.0
  claim if result is some(frame) { is_within(frame.mismatch, tolerance) }

  Survey { fullest_row, fullest_column, dots_per_inch, kept, picture, mismatches } = self
  extent = vector(fullest_row, fullest_column)
  var search = Search { picture, mismatches, extent, dots_per_inch, tolerance }
  for _ in 0..most_tries {
    invariant search.tolerance <= tolerance

    frame = try search.propose()
    if vouched_steps(frame).all(step => search.holds(step)) {
      return if kept is some(mask) { filling.filled(frame, mask) } else { frame }
    }

    // Two steps may fit, though their sum or their difference doesn't. So try without the worse.
    search.tolerance = 0.95 * frame.mismatch
  }

  none
}

// Returns the steps that would be reported, and the two shortest that they add up to.
fn vouched_steps(frame: Frame) -> List<Vector> {
  steps = [frame.across, frame.along].filter(axis => axis.run is :repeats).map(axis => axis.step)
  [across, along] = steps else return steps
  (first, second) = lattice.shortest_pair(across, along)
  [across, along, first, second]
}

// Returns whether a step in the scan's pixels fits, by a lenient tolerance. On wavy cloth a
// half-drop's length is often just outside the tolerance, and it's still the true one.
fn Search.holds(self, in_scan: Vector) -> Bool {
  step = in_scan.times(1.0 / F64(@mismatches.stride))
  if not @mismatches.shows_twice(step) { return true }
  (mismatch, lenient) = (fitting.descend(@mismatches, step, 1.0).mismatch, leniency * @tolerance)

  // Stripes that waver keep their size, though they drift out of step at its multiples.
  if Trough.of(@mismatches, lenient).is_narrow() { return mismatch <= lenient }
  fitting.follow(@mismatches, Fit { step, mismatch }, lenient) is not none
}

fn Search.propose(self) -> Frame? {
  claim if result is some(frame) { is_within(frame.mismatch, @tolerance) }

  trough = Trough.of(@mismatches, leniency * @tolerance)
  straight = stripes.direction(@mismatches, @tolerance)
  if straight is not none or trough.is_narrow() { return @on_stripes(trough, straight) }

  // Whole pixels may slip past a ridge that only just ends the trough, and join the dips beyond it.
  beyond = Trough.of(@mismatches, ridge_margin * leniency * @tolerance)
  is_valley = beyond.is_narrow() and beyond.length > 2.0 * trough.length
  if is_valley { @on_stripes(beyond, none) } else { @on_lattice() }
}

// Frames a print whose ground, if it has one, is of dots, checks or the like.
fn Search.on_lattice(self) -> Frame? {
  claim if result is some(frame) { is_within(frame.mismatch, @tolerance) }

  fits = fitting.fitting_steps(@mismatches, @tolerance)
  smallest = try @frame(fits)
  ground = lattice.ground(fitting.matching_steps(@mismatches, ground_level(smallest.mismatch)))
  found = basic_steps(fits)
  if found.is_all_of(ground) { return smallest }

  stressed = @stressing_motif(ground.steps().map(dip => dip.step)) else return smallest
  whole = @stressed_fits(stressed)
  if found.steps().all(fit => whole.any(other => other.step.is_near(fit.step))) { return smallest }

  // If what spoils the ground has no repeat, as with a stain, the ground may still fit one way.
  @frame(whole) else @frame(ground.steps().filter_map(dip => @follow(dip)))
}

// How badly a ground's basic steps may match, if another of its steps has this mismatch. That one
// may lay part of the motif on a part like it. Above 0.6, the ground's dips would run together.
fn ground_level(mismatch: F64) -> F64 { max(mismatch, min(4.0 * mismatch, 0.6)) }

// Returns mismatches in which only the motif's steps are low, if this ground has a motif on it.
fn Search.stressing_motif(self, ground_steps: [Vector]) -> Mismatches? {
  lifted = try motif.lifted(@picture, ground_steps, @tolerance)
  @mismatches.stressing(lifted, motif_weight * @tolerance)
}

// Finds the whole print's steps afresh, since on stripes their dips run together until the motif is
// stressed. Even a true step misses a little of the motif, so that search is lenient, and the
// tolerance is applied to the plain mismatches.
fn Search.stressed_fits(self, stressed: Mismatches) -> List<Fit> {
  claim all_within(result, @tolerance)

  fitting.fitting_steps(stressed, leniency * @tolerance).filter_map(found => {
    // Where the scan barely shows the motif twice, its dip is lopsided and may be a pixel out.
    plain = fitting.descend(@mismatches, found.step, 1.0)
    is_astray = @mismatches.between(found.step) > plain.mismatch + clearly_worse
    step = if is_astray { plain.step } else { found.step }
    @follow(Fit { ..plain, step }).map(fit => Fit { ..fit, step })
  })
}

fn Search.follow(self, dip: Fit) -> Fit? { fitting.follow(@mismatches, dip, @tolerance) }

fn Search.frame(self, fits: [Fit]) -> Frame? {
  proved require all_within(fits, @tolerance)
  claim if result is some(frame) { is_within(frame.mismatch, @tolerance) }

  Frame.of(basic_steps(fits.map(fit => @in_scan(fit))), @extent)
}

fn Search.in_scan(self, fit: Fit) -> Fit {
  Fit { ..fit, step: fit.step.times(F64(@mismatches.stride)) }
}
