// Blurs a scan before it's compared with itself. The threads and the scanner's noise aren't in
// step with the print, so they would spoil the match at its true repeat. Its light is evened too.

import parallel
import ./lighting
import ./mask { Mask }
import ./picture { Picture, Scan, Tone, add_weighted, tone_of }
import ./units { millimeters_per_inch }

// Enough blur to hide the threads of most cloth.
const thread_blur_millimeters = 0.2

// With less blur, a match that lies between whole pixels couldn't be interpolated.
const least_blur_pixels = 0.85

// Each pixel of the picture stands for `stride` by `stride` pixels of the scan.
pub data Smoothed { picture: Picture, stride: Int }

pub fn smooth(scan: Scan, dots_per_inch: F64) -> Smoothed {
  blur = blur_pixels(scan, dots_per_inch)
  smoothed = blurred(
    scan.width,
    scan.height,
    scan.kept,
    blur,
    (top, weights) => blend_rows(scan, top, weights),
  )
  Smoothed { ..smoothed, picture: lighting.evened(smoothed.picture) }
}

// Blurs a picture by a standard deviation of `blur` pixels.
pub fn soften(picture: Picture, blur: F64) -> Smoothed {
  blurred(picture.width, picture.height, picture.kept, blur, (top, weights) => {
    var line = List<Tone>.filled(picture.width, [0.0; 3])
    for i, weight in weights {
      for x, tone in picture.row(top + i) { add_weighted(edit line[x], tone, weight) }
    }

    line
  })
}

// `blend` returns the weighted sum of the rows that start at a given one.
fn blurred(
  full_width: Int,
  full_height: Int,
  full_kept: read Mask?,
  blur: F64,
  blend: pure fn(Int, [F32]) -> List<Tone>,
) -> Smoothed {
  // Samples that were further apart than the blur would turn fine lines into false, wide bands.
  stride = max(1, blur.to_int() else panic("the blur is smaller than the scan"))
  across = bell_weights(blur, full_width)
  down = bell_weights(blur, full_height)

  // Only places where the whole bell lies on the cloth are kept, so the edges repeat like the rest.
  kept = full_kept.map(mask => mask.whole_windows(across.size, down.size, stride))
  width = (full_width - across.size) / stride + 1
  height = (full_height - down.size) / stride + 1
  rows = parallel.filled_by(height, y => {
    line = blend(y * stride, down)
    List.filled_by(width, x => {
      var sum: Tone = [0.0; 3]
      if kept is some(mask) and not mask.has(x, y) { return sum }
      for i, weight in across { add_weighted(edit sum, line[x * stride + i], weight) }
      sum
    })
  })

  Smoothed { picture: Picture { width, height, tones: rows.flatten(), kept }, stride }
}

// Returns the blur's standard deviation. A tiny scan gets less, since it can only show a fine
// print. A huge one gets more, which keeps the smoothed picture under six million pixels.
fn blur_pixels(scan: Scan, dots_per_inch: F64) -> F64 {
  side = F64(scan.pixels.size).sqrt()
  threads = thread_blur_millimeters * dots_per_inch / millimeters_per_inch

  // A part of a scan gets no less than the whole would, or it could take far longer.
  whole_side = F64(scan.whole_size else scan.pixels.size).sqrt()
  max(least_blur_pixels, min(max(threads, whole_side / 1200.0), side / 250.0))
}

// Returns a bell curve that adds up to 1, and covers at most about an eighth of `extent`.
fn bell_weights(blur: F64, extent: Int) -> List<F32> {
  radius = (3.0 * blur).round().to_int_clamped(0, extent / 16)
  bell = List.filled_by(2 * radius + 1, i => (-0.5 * (F64(i - radius) / blur).powi(2)).exp())
  total = bell.sum()
  bell.map(weight => F32(weight / total))
}

simd fn blend_rows(scan: Scan, top: Int, weights: [F32]) -> List<Tone> {
  var line = List<Tone>.filled(scan.width, [0.0; 3])
  for i, weight in weights {
    for x, color in scan.row(top + i) { add_weighted(edit line[x], tone_of(color), weight) }
  }

  line
}
