// Leaves out what the caller asks to. The rest of the scan is the kept cloth.

import parallel
import ./mask { Mask, Rectangle }
import ./picture { Scan }
import ./swatch
import ./tile { Rgb }

const black = Rgb { red: 0, green: 0, blue: 0 }

// The part of a scan that holds all of its kept cloth.
pub data Kept {
  // The smallest rectangle around the cloth, and the pixels that are in it.
  place: Rectangle,
  pixels: List<Rgb>,
  // Which of those are kept. It's none if they all are.
  mask: Mask?,
  // The most pixels that any row keeps, and any column.
  fullest_row: Int,
  fullest_column: Int,
  whole_size: Int,
} where place.width > 0, place.height > 0, pixels.size == place.width * place.height

// It's none if the mask keeps nothing.
pub fn Kept.of(scan: Scan, mask: Mask) -> Kept? {
  claim if result is some(kept) { mask.is_framed_by(kept.place) }
  claim if result is some(kept) {
    any y in 0..mask.height { kept.fullest_row == mask.in_row(y) }
  }

  claim if result is some(kept) {
    any x in 0..mask.width { kept.fullest_column == mask.in_column(x, mask.height) }
  }

  (rows, columns) = (mask.row_counts(), mask.column_counts())
  (top, height) = try occupied(rows)
  (left, width) = try occupied(columns)
  place = Rectangle { left, top, width, height }
  is_whole = rows.sum() == width * height
  Kept {
    place,
    pixels: cropped(scan.pixels, scan.width, place),
    mask: if is_whole {
      none
    } else {
      Mask { width, height, marks: cropped(mask.marks, mask.width, place) }
    },
    fullest_row: try rows.max(),
    fullest_column: try columns.max(),
    whole_size: scan.pixels.size,
  }
}

pub fn Kept.scan(self) -> Scan {
  Scan {
    width: @place.width,
    height: @place.height,
    pixels: @pixels,
    kept: @mask,
    whole_size: @whole_size,
  }
}

// Returns the first line that keeps anything, and how many there are from it to the last.
fn occupied(counts: [Int]) -> (Int, Int)? {
  first = try counts.find_where(count => count > 0)
  (first, (try counts.find_last_where(count => count > 0)) - first + 1)
}

fn cropped<T: Plain>(items: [T], full_width: Int, place: Rectangle) -> List<T> {
  var part = List<T>()
  part.reserve(place.width * place.height)
  for y in place.top..place.top + place.height {
    part.extend(items.chunk(y, full_width)[place.left..place.left + place.width])
  }

  part
}

pub spec fn is_boxed(boxes: [Rectangle], x: Int, y: Int) -> Bool {
  any box in boxes {
    box.left <= x < box.left + box.width and box.top <= y < box.top + box.height
  }
}

// Marks the kept cloth.
pub fn kept_pixels(scan: Scan, dots_per_inch: F64, boxes: [Rectangle], uncropped: Bool) -> Mask {
  claim result.width == scan.width and result.height == scan.height
  claim every i in 0..result.marks.size {
    if is_boxed(boxes, i % scan.width, i / scan.width) {
      not result.marks[i]
    } else {
      result.marks[i] or uncropped
    }
  }

  unboxed = outside(boxes, scan.width, scan.height)
  if not uncropped { return unboxed }
  on_swatch = swatch.pixels_of(Scan { ..scan, kept: unboxed }, dots_per_inch)
  Mask {
    ..unboxed,
    marks: parallel.filled_by(unboxed.marks.size, i => unboxed.marks[i] and on_swatch.marks[i]),
  }
}

// Marks the pixels that are in no box.
pub fn outside(boxes: [Rectangle], width: Int, height: Int) -> Mask {
  require width > 0, height > 0
  claim result.width == width and result.height == height
  claim every i in 0..result.marks.size {
    result.marks[i] == not is_boxed(boxes, i % width, i / width)
  }

  var marks = List<Bool>()
  marks.reserve(width * height)
  for y in 0..height {
    invariant marks.size == y * width

    marks.extend(row_outside(boxes, width, y))
  }

  Mask { width, height, marks }
}

fn row_outside(boxes: [Rectangle], width: Size, y: Size) -> List<Bool> {
  claim result.size == width
  claim every x in 0..width { result[x] == not is_boxed(boxes, x, y) }

  var row = List.filled(width, true)
  for box in boxes {
    if box.top <= y < box.top.saturating_add(box.height) {
      left = box.left.clamp(0, width)
      row[left..box.left.saturating_add(box.width).clamp(left, width)].fill(false)
    }
  }

  row
}

// Returns the pixels with black for each that's in a box, so that no later step can see those.
pub fn blanked(width: Int, height: Int, pixels: [Rgb], boxes: [Rectangle]) -> List<Rgb> {
  require width > 0, height > 0, pixels.size == width * height
  claim result.size == pixels.size
  claim every i in 0..pixels.size {
    result[i] == if is_boxed(boxes, i % width, i / width) { black } else { pixels[i] }
  }

  unboxed = outside(boxes, width, height)
  parallel.filled_by(pixels.size, i => if unboxed.marks[i] { pixels[i] } else { black })
}
