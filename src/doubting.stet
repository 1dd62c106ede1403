// Says when to look at the swatch. A scan can't settle whether its cloth lay wavy or its motifs
// really alternate, so a smaller repeat that only fits a looser tolerance is given as a doubt.

import ./measuring { Layout, Measurement, Measurements }
import ./search { Survey }

// A size is clearly smaller than another if it's under this share of it.
const clear_share = 0.75

// What the same scan is given at twice the tolerance.
pub data Doubt {
  // Each size is none if it wouldn't be measured.
  across_millimeters: F64?,
  along_millimeters: F64?,
  layout: Layout,
  mismatch: F64,
}

// `reported` is what the survey gave at this tolerance.
pub fn doubt_of(reported: Measurements, survey: Survey, tolerance: F64) -> Doubt? {
  proved require tolerance > 0.0

  if tolerance >= 0.5 or (reported.across is none and reported.along is none) { return none }

  frame = try survey.find_frame(2.0 * tolerance)
  Measurements { across, along, layout } =
    measuring.measure(frame, survey.fullest_row, survey.fullest_column, survey.dots_per_inch)
  if not (is_clearly_under(across, reported.across) or is_clearly_under(along, reported.along)) {
    return none
  }

  Doubt {
    across_millimeters: across?.millimeters,
    along_millimeters: along?.millimeters,
    layout,
    mismatch: frame.mismatch,
  }
}

fn is_clearly_under(looser: Measurement?, reported: Measurement?) -> Bool {
  looser is some(small)
    and reported is some(large)
    and small.millimeters < clear_share * large.millimeters
}
