// Tells plain stripes that waver from stripes that carry a motif, or are printed wavy. All of them
// match badly when they're shifted along themselves.

import math { pi }
import parallel
import ./fitting { Fit, leniency }
import ./mismatch { Mismatches, Overlap }
import ./picture { Picture, Tone }
import ./stripes { Trough }
import ./units { millimeters_per_inch }
import ./vector { Vector, round_int }

// A wave that strays to each side by less than both of these is how the swatch lay.
const greatest_stray_millimeters = 0.6
const greatest_stray_per_length = 0.01

const section_count = 300
const points_per_section = 24

// Returns the worst mismatch along stripes, if each part of them may slip sideways as far as a
// waver could have moved it. That leaves whatever is printed on them.
pub fn unexplained_mismatch(
  picture: Picture,
  mismatches: Mismatches,
  trough: Trough,
  period: F64,
) -> F64 {
  // From a quarter of the trough's length to four times it. A narrow scan may have no room to slip.
  distances = List
    .filled_by(9, i => trough.length * 1.4.powi(i - 4))
    .filter(distance => mismatches.covers(trough.direction.times(distance)))
  slipped = parallel.map(distances, distance => {
    slipped_mismatch(picture, trough, period, distance)
      else mismatches.between(trough.direction.times(distance))
  })

  slipped.max() else panic("the scan covers its trough")
}

// Compares cross sections from all over the picture with those that are `distance` further along.
fn slipped_mismatch(picture: Picture, trough: Trough, period: F64, distance: F64) -> F64? {
  across = trough.sideways().times(period)

  // A waver moves the stripes by about the trough's width for each of its lengths. The slips are a
  // third of that width apart, and go three times as far.
  reach = round_int(9.0 * max(1.0, distance / trough.length))
  shifts = List.filled_by(2 * reach + 1, i => {
    trough.direction.times(distance)
      .plus(trough.sideways().times(F64(i - reach) * trough.width / 3.0))
  })

  var near = List<Tone>(), far = List<Tone>()
  for i in 0..section_count {
    start = Vector {
      x: scattered(i) * F64(picture.width),
      y: F64(i * picture.height) / F64(section_count),
    }

    here = section(picture, start, across) else continue
    others = shifts.filter_map(shift => section(picture, start.plus(shift), across))
    if others.size < shifts.size { continue }
    best = others.min_by(there => squared_difference(here, there)) else panic("there are shifts")
    near.extend(here)
    far.extend(best)
  }

  Overlap.of(near, far)?.mismatch()
}

// Returns the tones at points on a line, if they're all in the picture.
fn section(picture: Picture, start: Vector, across: Vector) -> [Tone; points_per_section]? {
  var tones: [Tone; points_per_section] = [[0.0; 3]; points_per_section]
  for i, edit tone in tones {
    tone = try picture.between(start.plus(across.times(scattered(i))))
  }

  tones
}

// The multiples of the golden ratio spread over 0 to 1, and never fall in step with a print.
fn scattered(i: Int) -> F64 { (F64(i) * 0.618034) % 1.0 }

fn squared_difference(here: [Tone], there: [Tone]) -> F64 {
  var sum = 0.0
  for i, tone in here {
    for channel in 0..3 { sum += F64(tone[channel] - there[i][channel]).powi(2) }
  }

  sum
}

// Returns the step along plain stripes, if they're printed wavy and show their wave twice.
pub fn printed_wave(mismatches: Mismatches, dots_per_inch: F64, tolerance: F64) -> Fit? {
  claim if result is some(fit) { fitting.is_within(fit.mismatch, tolerance) }

  trough = Trough.of(mismatches, tolerance)

  // Each step across the stripes has a trough like this one, and may be found anywhere in it.
  steps = fitting.fitting_steps(mismatches, tolerance)
    .filter(fit => fit.step.dot(trough.direction).abs() > 1.5 * trough.length)
  nearest = try steps.min_by(fit => fit.step.length())

  // So may this step, and the bottom of its trough may be further than the scan shows twice.
  bottom = fitting.descend(mismatches, nearest.step, trough.length)
  wave = try fitting.follow(mismatches, bottom, tolerance)
  length = wave.step.length()

  // A wave matches clearly worse at half its length. A step that fits by chance doesn't.
  rise = mismatches.between(wave.step.times(0.5)) - wave.mismatch
  if rise < (leniency - 1.0) * tolerance { return none }

  // This is how far a sine wave would have to stray, to make such a trough.
  stray = trough.width / (2.0.sqrt() * (pi * trough.length / length).sin())
  millimeters = stray * F64(mismatches.stride) * millimeters_per_inch / dots_per_inch
  is_waver = millimeters < greatest_stray_millimeters and stray < greatest_stray_per_length * length
  if is_waver { none } else { wave }
}
