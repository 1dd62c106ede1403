// What's proved of a page scale.

part of fabric

// A page scale changes nothing but the tile and the steps, and the scan's own scale not even those.
pub proof fn page_scale_keeps_the_measurements(
  width: Int,
  height: Int,
  pixels: [Rgb],
  dots_per_inch: F64,
  tolerance: F64,
  boxes: [Rectangle],
  uncropped: Bool,
  page_dots_per_inch: F64,
) {
  require pixels.size <= Size.max_items(), boxes.size <= Size.max_items()

  claim if find_repeat(
    width, height, pixels, dots_per_inch, tolerance, boxes, uncropped, page_dots_per_inch,
  ) returns paged
      and find_repeat(
        width, height, pixels, dots_per_inch, tolerance, boxes, uncropped,
      ) returns plain {
    is_measured_alike(paged, plain)
      and if page_dots_per_inch == dots_per_inch { identical(paged, plain) }
  }
}

spec fn is_measured_alike(a: Repeat, b: Repeat) -> Bool {
  identical(a.across?.millimeters, b.across?.millimeters)
    and identical(a.along?.millimeters, b.along?.millimeters)
    and a.layout == b.layout
    and (a.tile is none) == (b.tile is none)
    and identical(a.tilt_degrees, b.tilt_degrees)
    and identical(a.mismatch, b.mismatch)
    and identical(a.doubt, b.doubt)
    and a.cloth == b.cloth
}
