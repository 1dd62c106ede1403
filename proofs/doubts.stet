// A doubt is the looser answer at each level of a call.

part of fabric

proof fn looser_of_kept(scan: Scan, cloth: Mask, dots_per_inch: F64, tolerance: F64) {
  require 0.0 < tolerance < 1.0, 0.0 < 2.0 * tolerance < 1.0
  claim if repeat_of_kept(scan, cloth, dots_per_inch, tolerance) returns answer {
    if repeat_of_kept(scan, cloth, dots_per_inch, 2.0 * tolerance) returns looser {
      is_doubted_by(answer, looser)
    }
  }

  if Kept.of(scan, cloth) returns some(kept) {
    looser_in(kept.scan(), kept.fullest_row, kept.fullest_column, dots_per_inch, tolerance)
  }
}

proof fn looser_in(
  scan: Scan,
  fullest_row: Size,
  fullest_column: Size,
  dots_per_inch: F64,
  tolerance: F64,
) {
  require 0.0 < tolerance < 1.0, 0.0 < 2.0 * tolerance < 1.0
  claim if repeat_in(scan, fullest_row, fullest_column, dots_per_inch, tolerance) returns answer {
    if repeat_in(scan, fullest_row, fullest_column, dots_per_inch, 2.0 * tolerance) returns looser {
      is_doubted_by(answer, looser)
    }
  }

  prove tolerance < 0.5
}
