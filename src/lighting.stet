// Evens out the light across a scan. Left in, it would count as the print's contrast, and a pale
// print would then seem to match itself at nearly any shift.

import ./picture { Picture, Tone }
import ./vector { Vector }

// How many levels lighter one part of a scan may be than another, without counting as a difference.
pub const uneven_light = 40.0

// Takes away the steady rise in each channel.
pub fn evened(picture: Picture) -> Picture {
  rises = [0, 1, 2].map(channel => rise(picture, channel))
  var tones = List<Tone>()
  for y in 0..picture.height {
    for x, tone in picture.row(y) {
      place = from_middle(picture, x, y)
      tones.push([
        tone[0] - F32(rises[0].dot(place)),
        tone[1] - F32(rises[1].dot(place)),
        tone[2] - F32(rises[2].dot(place)),
      ])
    }
  }

  Picture { width: picture.width, height: picture.height, tones }
}

// Returns how many levels a channel rises from the middle to the right and to the bottom, by least
// squares. Any more than `uneven_light` at a corner is the print's own.
fn rise(picture: Picture, channel: Int) -> Vector {
  var sum = Vector { x: 0.0, y: 0.0 }
  for y in 0..picture.height {
    for x, tone in picture.row(y) {
      sum = sum.plus(from_middle(picture, x, y).times(F64(tone[channel])))
    }
  }

  // The square of a place from -1 to 1 is a third on average.
  fitted = sum.times(3.0 / F64(picture.tones.size))
  fitted.times(uneven_light / max(uneven_light, fitted.x.abs() + fitted.y.abs()))
}

// Returns where a pixel is, from -1 at the left or the top to 1 at the right or the bottom.
inline fn from_middle(picture: Picture, x: Int, y: Int) -> Vector {
  Vector {
    x: F64(2 * x + 1) / F64(picture.width) - 1.0,
    y: F64(2 * y + 1) / F64(picture.height) - 1.0,
  }
}
