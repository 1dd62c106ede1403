// Leaves out what the caller asks to. The rest of the scan is the kept cloth.

import parallel
import ./mask { Mask, Rectangle }
import ./picture { Scan }
import ./tile { Rgb }

// The part of a scan that holds all of its kept cloth.
pub data Kept {
  // The smallest rectangle around the cloth, and the pixels that are in it.
  place: Rectangle,
  pixels: List<Rgb>,
  // Which of those are kept. It's none if they all are.
  mask: Mask?,
  // The most pixels that any row keeps, and any column.
  fullest_row: Int,
  fullest_column: Int,
  whole_size: Int,
}

// It's none if the mask keeps nothing.
pub fn Kept.of(scan: Scan, mask: Mask) -> Kept? {
  (rows, columns) = (mask.row_counts(), mask.column_counts())
  (top, height) = try occupied(rows)
  (left, width) = try occupied(columns)
  place = Rectangle { left, top, width, height }
  is_whole = rows.sum() == width * height
  Kept {
    place,
    pixels: cropped(scan.pixels, scan.width, place),
    mask: if is_whole {
      none
    } else {
      Mask { width, height, marks: cropped(mask.marks, mask.width, place) }
    },
    fullest_row: try rows.max(),
    fullest_column: try columns.max(),
    whole_size: scan.pixels.size,
  }
}

pub fn Kept.scan(self) -> Scan {
  Scan {
    width: @place.width,
    height: @place.height,
    pixels: @pixels,
    kept: @mask,
    whole_size: @whole_size,
  }
}

// Returns the first line that keeps anything, and how many there are from it to the last.
fn occupied(counts: [Int]) -> (Int, Int)? {
  first = try counts.find_where(count => count > 0)
  (first, (try counts.find_last_where(count => count > 0)) - first + 1)
}

fn cropped<T: Plain>(items: [T], full_width: Int, place: Rectangle) -> List<T> {
  var part = List<T>()
  part.reserve(place.width * place.height)
  for y in place.top..place.top + place.height {
    part.extend(items.chunk(y, full_width)[place.left..place.left + place.width])
  }

  part
}

// Marks the pixels that are in no box.
pub fn outside(boxes: [Rectangle], width: Int, height: Int) -> Mask {
  var marks = List.filled(width * height, true)
  for box in boxes {
    (left, right) = clipped(box.left, box.width, width)
    (top, bottom) = clipped(box.top, box.height, height)
    for y in top..bottom { marks[y * width + left..y * width + right].fill(false) }
  }

  Mask { width, height, marks }
}

// Returns where the part of a stretch that's on the scan starts and ends.
fn clipped(start: Int, length: Int, extent: Int) -> (Int, Int) {
  (start.clamp(0, extent), start.saturating_add(length).clamp(0, extent))
}

// Returns the pixels with black for each that's left out, so that no later step can see those.
pub fn blanked(pixels: [Rgb], kept: Mask) -> List<Rgb> {
  parallel.filled_by(pixels.size, i => if kept.marks[i] {
    pixels[i]
  } else {
    Rgb { red: 0, green: 0, blue: 0 }
  })
}
