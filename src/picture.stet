// The scan that a caller gives, and the pictures that are worked out from it.

// A color with fractions, as its red, green and blue from 0 to 255.
pub type Tone = [F32; 3]

// The tones go row by row from the top left.
pub data Picture { width: Int, height: Int, tones: List<Tone> }
  where width > 0, height > 0, tones.size == width * height

pub fn Picture.row(self, y: Int) -> [Tone] { @tones[y * @width..(y + 1) * @width] }
