// How far each part of a scan is from what's left out of it.

import ./mask { Mask }
import ./vector { Vector }

// The distances are worked out for square blocks, about this many across the scan.
const blocks_per_side = 400

// Each share goes from 0 in a block that isn't wholly kept, up to 1.
pub type Clearance { per_pixel: F64, width: Int, height: Int, shares: List<F64> }

// A share grows by `per_pixel` with each pixel across and down.
pub fn Clearance.of(kept: Mask, per_pixel: Vector) -> Clearance {
  side = max(1, kept.marks.size.isqrt() / blocks_per_side)
  Mask { width, height, marks } =
    kept.whole_windows(min(side, kept.width), min(side, kept.height), side)
  Vector { x: across, y: down } = per_pixel.times(F64(side))
  var shares = marks.map(is_whole => if is_whole { 1.0 } else { 0.0 })
  for i in 0..shares.size {
    if i % width > 0 { shares[i] = min(shares[i], shares[i - 1] + across) }
    if i >= width { shares[i] = min(shares[i], shares[i - width] + down) }
  }

  for i in reverse 0..shares.size {
    if i % width < width - 1 { shares[i] = min(shares[i], shares[i + 1] + across) }
    if i < shares.size - width { shares[i] = min(shares[i], shares[i + width] + down) }
  }

  Clearance { per_pixel: 1.0 / F64(side), width, height, shares }
}

// A point beyond the blocks gets the nearest one's share.
pub inline fn Clearance.at(self, point: Vector) -> F64 {
  x = (point.x * @per_pixel).to_int_clamped(0, @width - 1)
  y = (point.y * @per_pixel).to_int_clamped(0, @height - 1)
  @shares[y * @width + x]
}
