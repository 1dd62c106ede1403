// How badly a scan matches each shifted copy of itself.
//
// A mismatch is the squared difference between the two overlapping parts, as a share of their
// variance. It's 0 if they're the same, and about 1 if they're unrelated.
//
// The search reads the mismatches as a landscape, with a height at each shift. It has three kinds
// of low ground:
// - A dip is the low ground around one shift that matches, and its bottom may be a step. Dots and
//   checks make small, round ones. There's always a dip around no shift, which is no repeat.
// - A trough is a dip that stripes have drawn out along themselves. Its floor is nearly level, so
//   it stands for one step at most, whose place along it is uncertain.
// - A valley is a row of dips that have run together, as those of close spots on stripes do. Its
//   floor rises and falls, and it holds a step for each spot.

part thin_steps

import parallel
import ./correlation { Sums }
import ./lighting { uneven_light }
import ./pairing { Pairing }
import ./picture { Picture, Tone }
import ./smoothing { Smoothed }
import ./vector { Vector, floor_int, vector }

// Each pair of pixels is taken to differ by this much, squared. So plain cloth matches nothing.
const noise_floor = 1.5

// Fewer pixels than this could match by chance.
const least_overlap = 12

// A step that compares less of a repeat than this isn't shown at all.
const least_support = 0.1

// The shifts beyond the limit that interpolation needs.
const margin = 3

// Shifts are in the pixels of the smoothed scan, which are `stride` of the scan's own.
pub type Mismatches {
  pub readonly stride: Int,
  // The longest shift in each direction that the scan shows twice.
  pub readonly limit: Vector,
  pub readonly reach_x: Int,
  pub readonly reach_y: Int,
  // A shift matches as well as its opposite, so only those that don't go up are kept.
  rows: List<List<F32>>,
  // It's none if nothing is left out.
  pairing: Frozen<Pairing>?,
}

// `fullest_row` and `fullest_column` are the most pixels that a row of the scan keeps, and a
// column.
pub fn Mismatches.of(smoothed: Smoothed, fullest_row: Int, fullest_column: Int) -> Mismatches {
  stride = smoothed.stride

  // The extra pixel lets in a step that rounds to exactly half of the scan.
  limit = Vector { x: F64(fullest_row + 1), y: F64(fullest_column + 1) }.times(0.5 / F64(stride))
  (reach_x, reach_y) = (floor_int(limit.x) + margin, floor_int(limit.y) + margin)
  (rows, pairing) = scores(smoothed.picture, reach_x, reach_y, overlap => overlap.mismatch())
  near = Mismatches { stride, limit, reach_x, reach_y, rows, pairing }
  if near.has_thin_step() { near.with_far_multiples(smoothed.picture) } else { near }
}

// Returns a copy in which a shift is worse by `penalty` if it lays the motif on bare ground, and by
// a share of that if it does so in part. `motif` is near 0 on bare ground.
pub fn Mismatches.stressing(self, motif: Smoothed, penalty: F64) -> Mismatches {
  scale = 1.0 / F64(motif.stride)
  (reach_x, reach_y) = (@reach_x / motif.stride + margin, @reach_y / motif.stride + margin)
  usual = motif.picture.mean_square()
  (shares, pairing) =
    scores(motif.picture, reach_x, reach_y, overlap => overlap.missed_share(usual))
  misses = Mismatches {
    stride: @stride * motif.stride,
    limit: @limit.times(scale),
    reach_x,
    reach_y,
    rows: shares,
    pairing,
  }

  rows = parallel.filled_by(@reach_y + 1, y => {
    List.filled_by(2 * @reach_x + 1, i => {
      @rows[y][i] + F32(penalty * misses.between(vector(i - @reach_x, y).times(scale)))
    })
  })

  Mismatches { ..self, rows }
}

// Scores how a picture overlaps each shifted copy of itself. If some of it is left out, this also
// returns how large those overlaps are.
fn scores(
  picture: Picture,
  reach_x: Int,
  reach_y: Int,
  score: pure fn(Overlap) -> F64,
) -> (List<List<F32>>, Frozen<Pairing>?) {
  if picture.kept is some(kept) {
    both = correlation.kept_scores(
      picture,
      kept,
      reach_x,
      reach_y,
      (count, here, there, product) => {
        overlap = Overlap { count, here, there, product }
        (F32(if count < F64(least_overlap) { 1.0 } else { score(overlap) }), F32(count))
      },
    )

    counts = parallel.map(both, row => row.map(((_, count)) => count))
    rows = parallel.map(both, row => row.map(((scored, _)) => scored))
    return (rows, Frozen.of(Pairing(kept, counts)))
  }

  products = correlation.products(picture, reach_x, reach_y)
  totals = Totals.of(picture)
  rows = parallel.filled_by(reach_y + 1, y => {
    List.filled_by(2 * reach_x + 1, i => {
      F32(totals.overlap(i - reach_x, y, products[y][i]).map(overlap => score(overlap)) else 1.0)
    })
  })

  (rows, none)
}

// Returns the mismatch at a shift within the reach.
pub fn Mismatches.at(self, x: Int, y: Int) -> F64 {
  if y < 0 { @rows[-y][@reach_x - x] } else { @rows[y][@reach_x + x] }
}

pub fn Mismatches.shows_twice(self, shift: Vector) -> Bool {
  @has_room_for(shift) and @support(shift) >= least_support
}

// Returns how much of a repeat is compared by a step that's covered.
fn Mismatches.support(self, step: Vector) -> F64 { @pairing?.value.support(step) else 1.0 }

pub fn Mismatches.has_room_for(self, shift: Vector) -> Bool {
  shift.x.abs() <= @limit.x and shift.y.abs() <= @limit.y
}

pub fn Mismatches.covers(self, shift: Vector) -> Bool {
  shift.x.abs() <= @limit.x + 1.0 and shift.y.abs() <= @limit.y + 1.0
}

// Returns the mismatch at any shift that's covered, in fractions of a pixel.
pub fn Mismatches.between(self, shift: Vector) -> F64 {
  (left, top) = (floor_int(shift.x), floor_int(shift.y))
  (across, down) = (cubic_weights(shift.x - F64(left)), cubic_weights(shift.y - F64(top)))
  var sum = 0.0
  for j in 0..4 {
    for i in 0..4 { sum += across[i] * down[j] * @at(left + i - 1, top + j - 1) }
  }

  sum
}

// The Catmull-Rom weights of four samples, for a point at `t` between the middle two.
fn cubic_weights(t: F64) -> [F64; 4] {
  s = 1.0 - t
  [-0.5 * t * s * s, s + t * s * (1.0 - 1.5 * t), t + t * s * (1.0 - 1.5 * s), -0.5 * t * t * s]
}

inline fn add_tone(edit sums: Sums, tone: Tone) {
  for channel in 0..3 {
    sums[channel] += tone[channel]
    sums[3] += F64(tone[channel]) * F64(tone[channel])
  }
}

// The sums over each rectangle that starts at a picture's top left corner.
type Totals { width: Int, height: Int, corners: List<Sums> }

fn Totals.of(picture: Picture) -> Totals {
  var corners = List<Sums>.filled((picture.width + 1) * (picture.height + 1), [0.0; 4])
  for y in 0..picture.height {
    var in_row: Sums = [0.0; 4]
    for x, tone in picture.row(y) {
      add_tone(edit in_row, tone)
      above = y * (picture.width + 1) + x + 1
      for i in 0..4 {
        corners[above + picture.width + 1][i] = corners[above][i] + in_row[i]
      }
    }
  }

  Totals { width: picture.width, height: picture.height, corners }
}

fn Totals.inside(self, left: Int, top: Int, width: Int, height: Int) -> Sums {
  upper = top * (@width + 1) + left
  lower = upper + height * (@width + 1)
  var sums = @corners[lower + width]
  for i in 0..4 {
    sums[i] += @corners[upper][i] - @corners[lower][i] - @corners[upper + width][i]
  }

  sums
}

// The sums over two parts of a picture that are laid on each other, and the sum of their products.
pub type Overlap { count: F64, here: Sums, there: Sums, product: F64 }

pub fn Overlap.of(here: [Tone], there: [Tone]) -> Overlap? {
  require here.size == there.size

  if here.size < least_overlap { return none }
  var overlap = Overlap { count: F64(here.size), here: [0.0; 4], there: [0.0; 4], product: 0.0 }
  for i, tone in here {
    add_tone(edit overlap.here, tone)
    add_tone(edit overlap.there, there[i])
    for channel in 0..3 {
      overlap.product += F64(tone[channel]) * F64(there[i][channel])
    }
  }

  overlap
}

fn Totals.overlap(self, shift_x: Int, shift_y: Int, product: F64) -> Overlap? {
  (width, height) = (@width - shift_x.abs(), @height - shift_y)
  if width <= 0 or height <= 0 or width * height < least_overlap { return none }

  here = @inside(max(0, -shift_x), 0, width, height)
  there = @inside(max(0, shift_x), shift_y, width, height)
  Overlap { count: F64(width * height), here, there, product }
}

// Returns the share of a motif that isn't laid on another. `usual` is the mean square of its
// picture. Parts with hardly any of the motif in them don't show that it repeats.
fn Overlap.missed_share(self, usual: F64) -> F64 {
  squares = (@here[3] + @there[3]) / 2.0
  if squares <= 0.1 * usual * @count { 1.0 } else { 1.0 - @product / squares }
}

pub fn Overlap.mismatch(self) -> F64 {
  Overlap { count, here, there, .. } = self
  var variance = here[3] + there[3]
  for channel in 0..3 {
    variance -= (here[channel].powi(2) + there[channel].powi(2)) / count
  }

  (@difference() + noise_floor * count) / (variance + noise_floor * count)
}

// Returns the sum of the squared differences, less what uneven light could account for.
inline fn Overlap.difference(self) -> F64 {
  Overlap { count, here, there, product } = self
  var difference = here[3] + there[3] - 2.0 * product
  for channel in 0..3 {
    offset = (here[channel] - there[channel]) / count
    light = offset.clamp(-uneven_light, uneven_light)
    difference -= count * light * (2.0 * offset - light)
  }

  difference
}
