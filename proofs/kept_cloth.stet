// What's proved of boxes and uncropped scans.

part of fabric

// Two scans that differ only inside the boxes get the same answer, to the last bit of its tile.
pub proof fn boxed_pixels_are_ignored(
  width: Int,
  height: Int,
  pixels: [Rgb],
  repainted: [Rgb],
  dots_per_inch: F64,
  tolerance: F64,
  boxes: [Rectangle],
  uncropped: Bool,
  page_dots_per_inch: F64,
) {
  require pixels.size <= Size.max_items(), boxes.size <= Size.max_items()
  require width > 0, height > 0, pixels.size == width * height, repainted.size == pixels.size
  require every i in 0..pixels.size {
    keeping.is_boxed(boxes, i % width, i / width) or repainted[i] == pixels[i]
  }

  claim if find_repeat(
    width, height, pixels, dots_per_inch, tolerance, boxes, uncropped, page_dots_per_inch,
  ) returns answer
      and find_repeat(
        width, height, repainted, dots_per_inch, tolerance, boxes, uncropped, page_dots_per_inch,
      ) returns other {
    identical(answer, other)
  }

  prove if keeping.blanked(width, height, pixels, boxes) returns own
      and keeping.blanked(width, height, repainted, boxes) returns others {
    own == others
  }
}

// Each size, even in a doubt, fits twice into the kept pixels of some row or column. The rectangle
// is the smallest around those pixels.
//
// It takes no page scale, since it compares steps with counts of the scan's pixels. It still covers
// a call that has one. `page_scale_keeps_the_measurements` proves that such a call has the same
// millimeters, doubt and rectangle as this one, and `find_repeat` that those millimeters are the
// size of these steps.
pub proof fn answer_is_of_the_kept_cloth(
  width: Int,
  height: Int,
  pixels: [Rgb],
  dots_per_inch: F64,
  tolerance: F64,
  boxes: [Rectangle],
  uncropped: Bool,
) {
  require pixels.size <= Size.max_items(), boxes.size <= Size.max_items()
  require uncropped or boxes.size > 0

  claim if find_repeat(
    width, height, pixels, dots_per_inch, tolerance, boxes, uncropped,
  ) returns answer
      and keeping.blanked(width, height, pixels, boxes) returns blanked
      and keeping.kept_pixels(
        Scan { width, height, pixels: blanked },
        dots_per_inch,
        boxes,
        uncropped,
      ) returns kept {
    is_shown_twice(answer, kept, dots_per_inch)
      and if answer.cloth is some(place) { kept.is_framed_by(place) }
  }
}

spec fn is_shown_twice(answer: Repeat, kept: Mask, dots_per_inch: F64) -> Bool {
  (any y in 0..kept.height { fits_across(answer, kept.in_row(y), dots_per_inch) })
    and any x in 0..kept.width {
      fits_along(answer, kept.in_column(x, kept.height), dots_per_inch)
    }
}

// Any size across, and any in the doubt, fits twice into this many pixels.
spec fn fits_across(answer: Repeat, pixels: Int, dots_per_inch: F64) -> Bool {
  2 * (answer.across?.step.x else 0) <= pixels
    and measuring.fits_twice(answer.doubt?.across_millimeters, pixels, dots_per_inch)
}

spec fn fits_along(answer: Repeat, pixels: Int, dots_per_inch: F64) -> Bool {
  2 * (answer.along?.step.y else 0) <= pixels
    and measuring.fits_twice(answer.doubt?.along_millimeters, pixels, dots_per_inch)
}
