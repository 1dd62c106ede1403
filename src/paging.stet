// Puts a measured tile at a page's scale.

import ./frame { whole_size }
import ./measuring { Measurement, Measurements, is_to_scale }
import ./shrinking
import ./tile { Tile }
import ./units { millimeters_per_inch }

// Both are in dots per inch.
pub data Scales { scan: F64, page: F64 }

// `tile` and `measured` are in the scan's pixels.
pub fn page_tile(tile: Tile, measured: Measurements, scales: Scales) -> Tile {
  (across, along, grid) = (measured.across, measured.along, tile.grid)

  // A square of stripes would lose its shape if its two sides were rounded separately.
  side = if measured.layout is :stripes and grid.width == grid.height {
    across else along
  } else {
    none
  }

  width = page_size(across else side, grid.width, scales)
  height = page_size(along else side, grid.height, scales)
  shrinking.shrunk(tile, width, height)
}

// A size that was measured comes from its millimeters, since its pixels have been rounded once.
fn page_size(measurement: Measurement?, scan_pixels: Int, scales: Scales) -> Int {
  claim if measurement is some(size) { is_to_scale(size.millimeters, result, scales.page) }

  inches = measurement.map(size => size.millimeters / millimeters_per_inch)
  whole_size((inches else (F64(scan_pixels) / scales.scan)) * scales.page)
}
