// The scan that a caller gives, and the pictures that are worked out from it.

import ./mask { Mask }
import ./tile { Rgb }
import ./vector { Vector, floor_int }

pub data Scan {
  width: Int,
  height: Int,
  // They go row by row from the top left.
  pixels: [Rgb],
  // Which of them count. It's none if they all do.
  kept: read Mask? = none,
  // How many pixels the caller's scan has, if this is only a part of it.
  whole_size: Int? = none,
} where width > 0, height > 0, pixels.size == width * height

pub fn Scan.row(self, y: Int) -> [Rgb] { @pixels[y * @width..(y + 1) * @width] }

// A color with fractions, as its red, green and blue from about 0 to 255.
pub type Tone = [F32; 3]

pub fn tone_of(color: Rgb) -> Tone { [F32(color.red), F32(color.green), F32(color.blue)] }

// The tones go row by row from the top left. Once it's been blurred, any that isn't `kept` is 0,
// and so adds nothing to a sum.
pub data Picture { width: Int, height: Int, tones: List<Tone>, kept: Mask? = none }
  where width > 0, height > 0, tones.size == width * height

pub fn Picture.row(self, y: Int) -> [Tone] { @tones[y * @width..(y + 1) * @width] }

pub inline fn Picture.keeps(self, x: Int, y: Int) -> Bool { @kept?.has(x, y) else true }

pub fn Picture.kept_count(self) -> Int { @kept?.count() else @tones.size }

pub fn Picture.mean_square(self) -> F64 {
  @tones.sum(tone => tone.sum(level => F64(level).powi(2))) / F64(@kept_count())
}

// Returns the sum of the three channels' variances.
pub fn Picture.variance(self) -> F64 {
  means = [0, 1, 2].map(channel => @tones.sum(tone => F64(tone[channel])) / F64(@kept_count()))
  @mean_square() - means.sum(mean => mean * mean)
}

// Blends the four pixels around a point, if the picture has them.
pub fn Picture.between(self, point: Vector) -> Tone? {
  (x, y) = (floor_int(point.x), floor_int(point.y))
  if not (0 <= x < @width - 1 and 0 <= y < @height - 1) { return none }

  (across, down) = (F32(point.x - F64(x)), F32(point.y - F64(y)))
  var tone: Tone = [0.0; 3]
  for j, weight in [1.0 - down, down] {
    if not (@keeps(x, y + j) and @keeps(x + 1, y + j)) { return none }
    add_weighted(edit tone, @row(y + j)[x], weight * (1.0 - across))
    add_weighted(edit tone, @row(y + j)[x + 1], weight * across)
  }

  tone
}

pub inline fn add_weighted(edit sum: Tone, tone: Tone, weight: F32) {
  for channel in 0..3 { sum[channel] += weight * tone[channel] }
}
