import random
import ./picture { Tone }

type Side = Int where 1 <= it <= 11
type Reach = Int where 0 <= it <= 12

fn plain_product(picture: Picture, shift_x: Int, shift_y: Int) -> F64 {
  var sum = 0.0
  for y in 0..picture.height - shift_y {
    for x in max(0, -shift_x)..min(picture.width, picture.width - shift_x) {
      (here, there) = (picture.row(y)[x], picture.row(y + shift_y)[x + shift_x])
      for channel in 0..3 { sum += F64(here[channel]) * F64(there[channel]) }
    }
  }

  sum
}

test "the transforms give the plain sums" (
  width: Side,
  height: Side,
  reach_x: Reach,
  reach_y: Reach,
  seed: u8,
) {
  var rng = random.new(seed), tones = List<Tone>()
  for _ in 0..width * height {
    tones.push([F32(rng.below(256)), F32(rng.below(256)), F32(rng.below(256))])
  }

  picture = Picture { width, height, tones }
  rows = products(picture, reach_x, reach_y)
  expect rows.size == reach_y + 1
  for y, row in rows {
    expect row.size == 2 * reach_x + 1
    for i, sum in row {
      expect (sum - plain_product(picture, i - reach_x, y)).abs() < 1e-6
    }
  }
}

test "the sums over kept pixels are the plain ones" (
  width: Side,
  height: Side,
  reach_x: Reach,
  reach_y: Reach,
  seed: u8,
) {
  var rng = random.new(seed), tones = List<Tone>(), marks = List<Bool>()
  for _ in 0..width * height {
    is_kept = rng.chance(0.7)
    tone = [F32(rng.below(256)), F32(rng.below(256)), F32(rng.below(256))]
    marks.push(is_kept)
    tones.push(if is_kept { tone } else { [0.0; 3] })
  }

  (picture, kept) = (Picture { width, height, tones }, Mask { width, height, marks })
  rows = kept_scores(picture, kept, reach_x, reach_y, (count, here, there, product) => {
    (count, here, there, product)
  })

  expect rows.size == reach_y + 1 and rows.all(row => row.size == 2 * reach_x + 1)
  for y, row in rows {
    for i, (count, here, there, product) in row {
      pairs = kept_pairs(picture, kept, i - reach_x, y)
      expect count == F64(pairs.size)
      expect (product - plain_product(picture, i - reach_x, y)).abs() < 1e-6
      expect are_sums_of(here, pairs.map(pair => pair.0))
      expect are_sums_of(there, pairs.map(pair => pair.1))
    }
  }
}

fn kept_pairs(picture: Picture, kept: Mask, shift_x: Int, shift_y: Int) -> List<(Tone, Tone)> {
  var pairs = List<(Tone, Tone)>()
  for y in 0..picture.height - shift_y {
    for x in max(0, -shift_x)..min(picture.width, picture.width - shift_x) {
      if kept.has(x, y) and kept.has(x + shift_x, y + shift_y) {
        pairs.push((picture.row(y)[x], picture.row(y + shift_y)[x + shift_x]))
      }
    }
  }

  pairs
}

fn are_sums_of(sums: Sums, tones: [Tone]) -> Bool {
  squares = tones.sum(tone => tone.sum(level => F64(level) * F64(level)))
  (sums[3] - squares).abs() < 1e-6
    and [0, 1, 2].all(
      channel => (sums[channel] - tones.sum(tone => F64(tone[channel]))).abs() < 1e-6
    )
}
