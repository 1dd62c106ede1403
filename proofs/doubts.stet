// What's proved of a doubt.

part of fabric

// An answer has a doubt just when a second call, at twice the tolerance, would give a clearly
// smaller size. The doubt is then that call's answer.
pub proof fn doubt_is_the_looser_answer(
  width: Int,
  height: Int,
  pixels: [Rgb],
  dots_per_inch: F64,
  tolerance: F64,
  boxes: [Rectangle],
  uncropped: Bool,
  page_dots_per_inch: F64,
) {
  require pixels.size <= Size.max_items(), boxes.size <= Size.max_items()

  claim if find_repeat(
    width, height, pixels, dots_per_inch, tolerance, boxes, uncropped, page_dots_per_inch,
  ) returns answer
      and find_repeat(
        width,
        height,
        pixels,
        dots_per_inch,
        2.0 * tolerance,
        boxes,
        uncropped,
        page_dots_per_inch,
      ) returns looser {
    is_doubted_by(answer, looser)
  }

  is_valid = 0.0 < tolerance < 1.0 and 0.0 < 2.0 * tolerance < 1.0
  if is_valid and width > 0 and height > 0 and pixels.size == width * height {
    looser_in(Scan { width, height, pixels }, width, height, dots_per_inch, tolerance)
    if keeping.blanked(width, height, pixels, boxes) returns blanked {
      scan = Scan { width, height, pixels: blanked }
      if keeping.kept_pixels(scan, dots_per_inch, boxes, uncropped) returns cloth {
        looser_of_kept(scan, cloth, dots_per_inch, tolerance)
      }
    }
  }
}

spec fn is_doubted_by(answer: Repeat, looser: Repeat) -> Bool {
  is_due = shrinks(answer.across, looser.across) or shrinks(answer.along, looser.along)
  doubt = answer.doubt else return not is_due
  is_due
    and identical(doubt.across_millimeters, looser.across?.millimeters)
    and identical(doubt.along_millimeters, looser.along?.millimeters)
    and doubt.layout == looser.layout
    and identical(doubt.mismatch, looser.mismatch)
}

spec fn shrinks(reported: Measurement?, looser: Measurement?) -> Bool {
  reported is some(large) and looser is some(small) and small.millimeters < 0.75 * large.millimeters
}

// The same holds at each level of a call.
proof fn looser_of_kept(scan: Scan, cloth: Mask, dots_per_inch: F64, tolerance: F64) {
  require 0.0 < tolerance < 1.0, 0.0 < 2.0 * tolerance < 1.0
  claim if repeat_of_kept(scan, cloth, dots_per_inch, tolerance) returns answer {
    if repeat_of_kept(scan, cloth, dots_per_inch, 2.0 * tolerance) returns looser {
      is_doubted_by(answer, looser)
    }
  }

  if Kept.of(scan, cloth) returns some(kept) {
    looser_in(kept.scan(), kept.fullest_row, kept.fullest_column, dots_per_inch, tolerance)
  }
}

proof fn looser_in(
  scan: Scan,
  fullest_row: Size,
  fullest_column: Size,
  dots_per_inch: F64,
  tolerance: F64,
) {
  require 0.0 < tolerance < 1.0, 0.0 < 2.0 * tolerance < 1.0
  claim if repeat_in(scan, fullest_row, fullest_column, dots_per_inch, tolerance) returns answer {
    if repeat_in(scan, fullest_row, fullest_column, dots_per_inch, 2.0 * tolerance) returns looser {
      is_doubted_by(answer, looser)
    }
  }

  prove tolerance < 0.5
}
