// The scan that a caller gives, and the pictures that are worked out from it.

import ./tile { Rgb }

// The pixels go row by row from the top left.
pub data Scan { width: Int, height: Int, pixels: [Rgb] }
  where width > 0, height > 0, pixels.size == width * height

pub fn Scan.row(self, y: Int) -> [Rgb] { @pixels[y * @width..(y + 1) * @width] }

// A color with fractions, as its red, green and blue from 0 to 255.
pub type Tone = [F32; 3]

pub fn tone_of(color: Rgb) -> Tone { [F32(color.red), F32(color.green), F32(color.blue)] }

// The tones go row by row from the top left.
pub data Picture { width: Int, height: Int, tones: List<Tone> }
  where width > 0, height > 0, tones.size == width * height

pub fn Picture.row(self, y: Int) -> [Tone] { @tones[y * @width..(y + 1) * @width] }

pub inline fn add_weighted(edit sum: Tone, tone: Tone, weight: F32) {
  for channel in 0..3 { sum[channel] += weight * tone[channel] }
}
