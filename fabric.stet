// Finds the repeat in a scan of printed cloth, and cuts one seamless tile of it.

pub module

// The claims that compare two calls, or that look at the kept cloth, are in these.
part proofs/doubts, proofs/kept_cloth, proofs/pages

import ./src/averaging
import ./src/cutting
import ./src/doubting
import ./src/keeping { Kept }
import ./src/mask { Mask }
import ./src/measuring { Measurements }
import ./src/paging { Scales }
import ./src/picture { Scan }
import ./src/search { Survey }
import ./src/tile as tiles

pub type Rgb = tiles.Rgb
pub type Step = tiles.Step
pub type Grid = tiles.Grid
pub type Tile = tiles.Tile
pub type Rectangle = mask.Rectangle
pub type Measurement = measuring.Measurement
pub type Layout = measuring.Layout
pub type Doubt = doubting.Doubt

pub type Problem = bad_size | bad_scale | bad_tolerance | bad_box | bad_page_scale

// A tolerance that suits a flatbed scan of flat cloth.
export const usual_tolerance = 0.1

pub data Repeat {
  // The repeat from side to side of the scan. It's none unless the scan shows it twice.
  across: Measurement? = none,
  // The same from top to bottom, which is taken to be along the cloth's length.
  along: Measurement? = none,
  // It's unknown unless both directions were measured, or the print is stripes, which have a
  // repeat in only one.
  layout: Layout = :unknown,
  // It's none if no repeat was found.
  tile: Tile? = none,
  // How far the cloth is turned clockwise in the scan. The tile has been turned back.
  tilt_degrees: F64 = 0.0,
  // How badly the print matches itself at the worse of the two shortest steps that fit, on the
  // tolerance's scale.
  mismatch: F64 = 0.0,
  // It's none unless twice the tolerance gives a size under three quarters of one that's reported
  // here. The cloth may then have lain wavy, and that smaller size may be the true one.
  doubt: Doubt? = none,
  // The smallest rectangle around the kept cloth. It's none if nothing was kept, or if the call
  // didn't ask to leave anything out.
  cloth: Rectangle? = none,
}

// Measures the print in a scan, whose pixels go row by row from the top left. `tolerance` is the
// share of the print's contrast that may differ between repeats, above 0 and below 1. What's inside
// any of the `boxes` is left out. They may overlap or run off the scan. If the scan is
// `uncropped`, so are the lid around the swatch and any plain selvedge. Unless
// `page_dots_per_inch` is 0, the tile and the steps are at that scale, from 1 up to the scan's.
export fn find_repeat(
  width: Int,
  height: Int,
  pixels: [Rgb],
  dots_per_inch: F64,
  tolerance: F64 = usual_tolerance,
  boxes: [Rectangle] = [],
  uncropped: Bool = false,
  page_dots_per_inch: F64 = 0.0,
) -> Repeat fails Problem {
  spec has_page = page_dots_per_inch != 0.0
  spec step_scale = if has_page { page_dots_per_inch } else { dots_per_inch }

  claim succeeds
    == (width > 0
      and height > 0
      and width * height == pixels.size
      and dots_per_inch >= 1.0
      and dots_per_inch.is_finite()
      and 0.0 < tolerance < 1.0
      and every box in boxes { box.width >= 1 and box.height >= 1 }
      and 1.0 <= step_scale <= dots_per_inch)
  claim if succeeds and result.across is some(across) {
    (has_page or 2 * across.step.x <= width)
      and result.tile is some(tile)
      and across.step == tile.grid.across()
  }

  claim if succeeds and result.along is some(along) {
    (has_page or 2 * along.step.y <= height)
      and result.tile is some(tile)
      and along.step == tile.grid.along()
  }

  // Whatever pixels the steps are in, the scan shows each size twice.
  claim if succeeds {
    measuring.fits_twice(result.across?.millimeters, width, dots_per_inch)
      and measuring.fits_twice(result.along?.millimeters, height, dots_per_inch)
  }

  // The millimeters that are quoted are those of the step.
  claim if succeeds and result.across is some(across) {
    measuring.is_to_scale(across.millimeters, across.step.x, step_scale)
  }

  claim if succeeds and result.along is some(along) {
    measuring.is_to_scale(along.millimeters, along.step.y, step_scale)
  }

  // No way through the search lets in a step that it found to be outside the tolerance.
  claim if succeeds { 0.0 <= result.mismatch <= tolerance }
  claim if succeeds and not has_page {
    measuring.describes(result.layout, result.across, result.along)
  }

  claim if succeeds {
    measuring.roughly_describes(result.layout, result.across, result.along)
  }

  // A doubt needs a size to doubt, and a looser tolerance that's valid.
  claim if succeeds and result.doubt is not none {
    tolerance < 0.5 and (result.across is not none or result.along is not none)
  }

  // A doubt gives no size that the scan doesn't show twice.
  claim if succeeds and result.doubt is some(doubt) {
    measuring.fits_twice(doubt.across_millimeters, width, dots_per_inch)
      and measuring.fits_twice(doubt.along_millimeters, height, dots_per_inch)
  }

  if width < 1 or height < 1 or width.checked_mul(height) != pixels.size { fail :bad_size }
  if not (dots_per_inch >= 1.0 and dots_per_inch.is_finite()) { fail :bad_scale }
  if not (0.0 < tolerance < 1.0) { fail :bad_tolerance }
  if boxes.any(box => box.width < 1 or box.height < 1) { fail :bad_box }
  if not (page_dots_per_inch == 0.0 or 1.0 <= page_dots_per_inch <= dots_per_inch) {
    fail :bad_page_scale
  }

  repeat =
    repeat_of_scan(Scan { width, height, pixels }, dots_per_inch, tolerance, boxes, uncropped)
  if page_dots_per_inch == 0.0 or page_dots_per_inch == dots_per_inch { return repeat }
  on_page(repeat, Scales { scan: dots_per_inch, page: page_dots_per_inch })
}

// Returns `width` by `height` pixels of cloth, row by row, with a whole tile at the top left.
export fn preview(tile: Tile, width: Int, height: Int) -> List<Rgb> fails Problem {
  claim fails == (width < 1 or height < 1 or width * height > Int.max_value())
  claim if succeeds { result.size == width * height }
  claim if succeeds { tiles.repeats_at(result, width, height, tile.grid.across()) }
  claim if succeeds { tiles.repeats_at(result, width, height, tile.grid.along()) }
  claim if succeeds {
    every y in 0..min(height, tile.grid.height) {
      every x in 0..min(width, tile.grid.width) {
        result[y * width + x] == tile.pixels[y * tile.grid.width + x]
      }
    }
  }

  if width < 1 or height < 1 or width.checked_mul(height) is none { fail :bad_size }
  pixels = tile.render(0, 0, width, height)
  proof tiles.cloth_repeats(tile, pixels, width, height, tile.grid.across())
  proof tiles.cloth_repeats(tile, pixels, width, height, tile.grid.along())
  pixels
}

// Returns the same answer, with its tile and its steps in the page's pixels.
fn on_page(take repeat: Repeat, scales: Scales) -> Repeat {
  full = repeat.tile else return repeat
  measured = Measurements { across: repeat.across, along: repeat.along, layout: repeat.layout }
  tile = paging.page_tile(full, measured, scales)
  Repeat {
    ..repeat,
    across: measured.across.map(size => Measurement { ..size, step: tile.grid.across() }),
    along: measured.along.map(size => Measurement { ..size, step: tile.grid.along() }),
    tile,
  }
}

fn repeat_of_scan(
  whole: Scan,
  dots_per_inch: F64,
  tolerance: F64,
  boxes: [Rectangle],
  uncropped: Bool,
) -> Repeat {
  proved require 0.0 < tolerance < 1.0

  (width, height) = (whole.width, whole.height)
  if boxes.is_empty() and not uncropped {
    return repeat_in(whole, width, height, dots_per_inch, tolerance)
  }

  blanked = keeping.blanked(width, height, whole.pixels, boxes)
  scan = Scan { width, height, pixels: blanked }
  repeat_of_kept(
    scan,
    keeping.kept_pixels(scan, dots_per_inch, boxes, uncropped),
    dots_per_inch,
    tolerance,
  )
}

fn repeat_of_kept(scan: Scan, cloth: Mask, dots_per_inch: F64, tolerance: F64) -> Repeat {
  proved require 0.0 < tolerance < 1.0
  claim is_shown_twice(result, cloth, dots_per_inch)
  claim fits_across(result, cloth.width, dots_per_inch)
    and fits_along(result, cloth.height, dots_per_inch)
  claim if result.cloth is some(place) { cloth.is_framed_by(place) }

  kept = Kept.of(scan, cloth) else return Repeat {}
  repeat = repeat_in(kept.scan(), kept.fullest_row, kept.fullest_column, dots_per_inch, tolerance)
  Repeat { ..repeat, cloth: kept.place }
}

// `fullest_row` and `fullest_column` are the most pixels that a row of the scan keeps, and a
// column.
fn repeat_in(
  scan: Scan,
  fullest_row: Size,
  fullest_column: Size,
  dots_per_inch: F64,
  tolerance: F64,
) -> Repeat {
  proved require 0.0 < tolerance < 1.0
  claim fits_across(result, fullest_row, dots_per_inch)
    and fits_along(result, fullest_column, dots_per_inch)

  survey = Survey.of(scan, fullest_row, fullest_column, dots_per_inch)
  frame = survey.find_frame(tolerance) else return Repeat {}
  measured = measuring.measure(frame, fullest_row, fullest_column, dots_per_inch)
  doubt = doubting.doubt_of(measured, survey, tolerance)
  Repeat {
    across: measured.across,
    along: measured.along,
    layout: measured.layout,
    tile: cutting.recut(averaging.average(scan, frame), frame.across.run, frame.along.run),
    tilt_degrees: frame.tilt_degrees(),
    mismatch: frame.mismatch,
    doubt,
  }
}
