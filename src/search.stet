// Chooses a scan's repeat.

import ./fitting { Fit, leniency }
import ./frame { Frame }
import ./lattice { basic_steps }
import ./mismatch { Mismatches }
import ./picture { Picture, Scan }
import ./smoothing
import ./stripes { Trough }
import ./vector { Vector, vector }
import ./wavering

// Steps are in the pixels of the smoothed picture until they're framed.
type Search {
  picture: Picture,
  mismatches: Mismatches,
  extent: Vector,
  dots_per_inch: F64,
  tolerance: F64,
}

pub fn find_frame(scan: Scan, dots_per_inch: F64, tolerance: F64) -> Frame? {
  smoothed = smoothing.smooth(scan, dots_per_inch)
  mismatches = Mismatches.of(scan, smoothed)
  trough = Trough.of(mismatches, leniency * tolerance)
  straight = stripes.direction(mismatches, tolerance)
  extent = vector(scan.width, scan.height)
  search = Search { picture: smoothed.picture, mismatches, extent, dots_per_inch, tolerance }
  if straight is none and not trough.is_narrow() {
    return search.frame(fitting.fitting_steps(search.mismatches, tolerance))
  }

  search.on_stripes(trough, straight)
}

// Frames stripes, or a print on them. `straight` is their direction, if they fit all along it.
fn Search.on_stripes(self, trough: Trough, straight: Vector?) -> Frame? {
  crossing = straight.map(direction => stripes.side_across(direction)) else trough.sideways()
  dips = fitting.dips_toward(@mismatches, crossing, @tolerance)
  period = dips.first()?.step.length() else trough.rough_period()
  printed = wavering.unexplained_mismatch(@picture, @mismatches, trough, period)
  is_bent = straight is none and printed <= @tolerance
  wave = if is_bent {
    wavering.printed_wave(@mismatches, @dots_per_inch, @tolerance)
  } else {
    none
  }

  step = dips.filter_map(dip => @follow(dip)).first()
  if straight is some(direction) {
    return Frame.of_stripes(direction, @in_scan(try step), @extent)
  }

  if is_bent and wave is none {
    return Frame.of_wavering_stripes(trough.direction, @in_scan(try step), @extent)
  }

  if step is some(first) and wave is some(second) { return @frame([first, second]) }
  @frame(fitting.fitting_steps(@mismatches, @tolerance))
}

fn Search.follow(self, dip: Fit) -> Fit? { fitting.follow(@mismatches, dip, @tolerance) }

fn Search.frame(self, fits: [Fit]) -> Frame? {
  Frame.of(basic_steps(fits.map(fit => @in_scan(fit))), @extent)
}

fn Search.in_scan(self, fit: Fit) -> Fit {
  Fit { ..fit, step: fit.step.times(F64(@mismatches.stride)) }
}
