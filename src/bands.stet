// Places the steps of stripes that are crossed by bands.
//
// If the bands are soft, each dip in the mismatches is a long trough with a nearly level floor. Its
// lowest point is only where it happens to pass over a whole pixel, which may be millimeters from
// the true step. Two such errors would even make up a tiny repeat along the stripes. So a step is
// taken from the middle of its trough.

import ./fitting { Fit }
import ./mismatch { Mismatches }
import ./multiples { Multiples }
import ./stripes { Trough }
import ./vector { Vector }

// A floor is followed until it has risen by this much. That's well above the ripples that whole
// pixels put in it, and low enough that the scan's edges don't make it lopsided.
const floor_rise = 0.04

const samples_per_side = 24

// Each slide is at most as long as the floor that was sampled, so one from high up takes several.
const slide_count = 12

// Shifts that are closer than this, across the stripes, are in the same trough.
const trough_breadth = 1.5

// Returns the shortest of the steps, and the shortest that isn't a multiple of it, once they're
// placed. `print_mismatch` is the bands' mismatch along the stripes.
pub fn placed(mismatches: Mismatches, fits: [Fit], print_mismatch: F64) -> List<Fit> {
  claim every fit in result {
    any other in fits { is_no_worse(fit, other) }
  }

  lowest = fits.map(fit => fit.mismatch).min() else return []
  trough = Trough.of(mismatches, lowest + min(floor_rise, (print_mismatch - lowest) / 2.0))
  steps = fits
    .filter_map(fit => middle(mismatches, trough, fit.step).map(step => Fit { ..fit, step }))
    .filter(fit => mismatches.shows_twice(fit.step) and not is_in(trough, fit.step))

  shortest = steps.min_by(fit => fit.step.length()) else return []
  first = refined(mismatches, trough, shortest)
  others = steps.filter(fit => {
    multiple = (fit.step.dot(first.step) / first.step.dot(first.step)).round()
    not is_in(trough, fit.step.minus(first.step.times(multiple)))
  })

  second = others.min_by(fit => fit.step.length()) else return [first]
  [first, refined(mismatches, trough, second)]
}

spec fn is_no_worse(fit: Fit, other: Fit) -> Bool {
  if other.mismatch >= 0.0 { 0.0 <= fit.mismatch <= other.mismatch } else { true }
}

// Returns whether a shift is in the trough around no shift.
fn is_in(trough: Trough, shift: Vector) -> Bool {
  shift.dot(trough.direction).abs() < trough.length
    and shift.dot(trough.sideways()).abs() < trough_breadth
}

// Makes a step more exact, by the middles of its multiples.
fn refined(mismatches: Mismatches, trough: Trough, fit: Fit) -> Fit {
  claim is_no_worse(result, fit)

  var middles = Multiples(fit.step), multiple = 2.0
  while mismatches.shows_twice(middles.expected(multiple)) {
    found = middle(mismatches, trough, middles.expected(multiple)) else break
    middles.add(multiple, found)
    multiple += 1.0
  }

  // The step may have slid down from the side of its dip.
  step = middles.step
  if not mismatches.covers(step) { return fit }
  mismatch = fitting.descend(mismatches, step, 1.0).mismatch
  Fit { step, mismatch: if mismatch < fit.mismatch { max(0.0, mismatch) } else { fit.mismatch } }
}

// Slides a shift along the stripes, to the bottom of the parabola that fits the floor around it.
// It's none if the shift is on a ridge between two dips.
fn middle(mismatches: Mismatches, trough: Trough, start: Vector) -> Vector? {
  pace = trough.direction.times(trough.length / F64(samples_per_side))
  var shift = start
  for _ in 0..slide_count {
    var floor = List<Vector>()
    for i in -samples_per_side..=samples_per_side {
      point = shift.plus(pace.times(F64(i)))
      if mismatches.covers(point) {
        floor.push(Vector { x: F64(i), y: mismatches.between(point) })
      }
    }

    paces = (try vertex(floor)).clamp(-F64(samples_per_side), F64(samples_per_side))
    shift = shift.plus(pace.times(paces))
    if paces.abs() < 0.01 { break }
  }

  shift
}

// Returns where the parabola that best fits evenly spaced points is lowest, if it opens upward.
fn vertex(points: [Vector]) -> F64? {
  if points.size < 3 { return none }

  center = points.sum(point => point.x) / F64(points.size)
  spread = points.sum(point => (point.x - center).powi(2)) / F64(points.size)
  slope = points.sum(point => (point.x - center) * point.y) / (spread * F64(points.size))
  curve = points.sum(point => ((point.x - center).powi(2) - spread) * point.y)
    / points.sum(point => ((point.x - center).powi(2) - spread).powi(2))
  if curve > 0.0 { center - slope / (2.0 * curve) } else { none }
}
