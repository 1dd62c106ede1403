import random
import ./picture { Tone }

type Side = Int where 1 <= it <= 11
type Reach = Int where 0 <= it <= 12

fn plain_product(picture: Picture, shift_x: Int, shift_y: Int) -> F64 {
  var sum = 0.0
  for y in 0..picture.height - shift_y {
    for x in max(0, -shift_x)..min(picture.width, picture.width - shift_x) {
      (here, there) = (picture.row(y)[x], picture.row(y + shift_y)[x + shift_x])
      for channel in 0..3 { sum += F64(here[channel]) * F64(there[channel]) }
    }
  }

  sum
}

test "the transforms give the plain sums" (
  width: Side,
  height: Side,
  reach_x: Reach,
  reach_y: Reach,
  seed: u8,
) {
  var rng = random.new(seed), tones = List<Tone>()
  for _ in 0..width * height {
    tones.push([F32(rng.below(256)), F32(rng.below(256)), F32(rng.below(256))])
  }

  picture = Picture { width, height, tones }
  rows = products(picture, reach_x, reach_y)
  expect rows.size == reach_y + 1
  for y, row in rows {
    expect row.size == 2 * reach_x + 1
    for i, sum in row {
      expect (sum - plain_product(picture, i - reach_x, y)).abs() < 1e-6
    }
  }
}
