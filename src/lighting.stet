// Evens out the light across a scan. Left in, it would count as the print's contrast, and a pale
// print would then seem to match itself at nearly any shift.

import parallel
import ./mask { Mask }
import ./picture { Picture, Tone }
import ./vector { Vector, vector }

// How many levels lighter one part of a scan may be than another, without counting as a difference.
pub const uneven_light = 40.0

// Takes away the steady rise in each channel.
pub fn evened(picture: Picture) -> Picture {
  spread = picture.kept.map(kept => Spread.of(picture, kept))
  rises = parallel.filled_by(3, channel => rise(picture, channel, spread))
  var tones = List<Tone>()
  for y in 0..picture.height {
    for x, tone in picture.row(y) {
      place = if picture.keeps(x, y) { from_middle(picture, x, y) } else { vector(0, 0) }
      tones.push([
        tone[0] - F32(rises[0].dot(place)),
        tone[1] - F32(rises[1].dot(place)),
        tone[2] - F32(rises[2].dot(place)),
      ])
    }
  }

  Picture { width: picture.width, height: picture.height, tones, kept: picture.kept }
}

// Returns how many levels a channel rises from the middle to the right and to the bottom, by least
// squares. Any more than `uneven_light` at a corner is the print's own.
fn rise(picture: Picture, channel: Int, spread: Spread?) -> Vector {
  var sum = Vector { x: 0.0, y: 0.0 }
  for y in 0..picture.height {
    for x, tone in picture.row(y) {
      sum = sum.plus(from_middle(picture, x, y).times(F64(tone[channel])))
    }
  }

  // Over a whole picture, the square of a place from -1 to 1 is a third on average.
  fitted = spread.map(kept => kept.slope(sum, picture.tones.sum(tone => F64(tone[channel]))))
    else sum.times(3.0 / F64(picture.tones.size))
  fitted.times(uneven_light / max(uneven_light, fitted.x.abs() + fitted.y.abs()))
}

// How the kept places lie: their middle, and the sums of their products around it.
type Spread { middle: Vector, xx: F64, xy: F64, yy: F64 }

fn Spread.of(picture: Picture, kept: Mask) -> Spread {
  // Starting from 1 keeps the light level where the places are too few or too thin to show a slope.
  var sum = vector(0, 0), xx = 1.0, xy = 0.0, yy = 1.0
  for y in 0..kept.height {
    for x, is_kept in kept.row(y) {
      if not is_kept { continue }
      place = from_middle(picture, x, y)
      sum = sum.plus(place)
      xx += place.x * place.x
      xy += place.x * place.y
      yy += place.y * place.y
    }
  }

  middle = sum.times(1.0 / F64(max(1, kept.count())))
  Spread { middle, xx: xx - sum.x * middle.x, xy: xy - sum.x * middle.y, yy: yy - sum.y * middle.y }
}

// `moment` is the sum of each level times its place, and `total` the sum of the levels.
fn Spread.slope(self, moment: Vector, total: F64) -> Vector {
  Vector { x, y } = moment.minus(@middle.times(total))
  Vector { x: @yy * x - @xy * y, y: @xx * y - @xy * x }.times(1.0 / (@xx * @yy - @xy * @xy))
}

// Returns where a pixel is, from -1 at the left or the top to 1 at the right or the bottom.
inline fn from_middle(picture: Picture, x: Int, y: Int) -> Vector {
  Vector {
    x: F64(2 * x + 1) / F64(picture.width) - 1.0,
    y: F64(2 * y + 1) / F64(picture.height) - 1.0,
  }
}
