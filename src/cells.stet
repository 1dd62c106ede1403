// A coarse picture of a scan, in which to tell plain parts such as the lid from the print.

import parallel
import ./mask { Mask }
import ./picture { Picture, Scan, Tone, add_weighted, tone_of }
import ./units { millimeters_per_inch }

const cell_millimeters = 0.5

// A huge scan at a low scale gets larger cells, so that it has about this many to a side at most.
const most_cells = 1200

// The light is taken to be even within each of this many blocks, across and down.
const block_count = 32

// A plain color changes by at most this many levels from one block to the next.
const light_per_block: F32 = 7.0

// A cell has a color if it's within `light_per_block` of it, and this many times the noise.
const noise_factor: F32 = 3.0

// Neighboring cells that usually differ by more than this show a fine print, and not noise.
const greatest_noise: F32 = 8.0

// Each cell is the mean of the kept pixels in a square, and is kept if there are any.
pub type Cells {
  pub readonly side: Int,
  pub readonly kept: Mask,
  picture: Picture,
  millimeters: F64,
  // For each block, how many levels a cell may be from a color and still have it.
  leeways: List<F32>,
}

// A plain color, and a cell that has it.
pub data Seed { x: Int, y: Int, tone: Tone }

pub fn Cells.of(scan: Scan, dots_per_inch: F64) -> Cells {
  per_millimeter = dots_per_inch / millimeters_per_inch
  side = max(
    (cell_millimeters * per_millimeter).round().to_int_clamped(1, max(scan.width, scan.height)),
    scan.pixels.size.isqrt().ceil_div(most_cells),
  )

  (width, height) = (scan.width.ceil_div(side), scan.height.ceil_div(side))
  means = parallel.filled_by(height, y => mean_row(scan, side, y))
  kept = Mask.of(width, height, (x, y) => means[y][x] is not none)
  tones = means.flat_map(row => row.map(mean => mean else [0.0; 3]))
  picture = Picture { width, height, tones, kept }
  leeways = parallel.filled_by(block_count * block_count, block => {
    light_per_block + noise_factor * min(greatest_noise, noise(picture, block))
  })

  Cells { side, kept, picture, millimeters: F64(side) / per_millimeter, leeways }
}

// Swaps left and right, so that code for one side also serves for the other.
pub fn Cells.mirrored(self) -> Cells {
  kept = @kept.mirrored()
  tones = @picture.tones.chunks(kept.width).map(row => row.reversed()).flatten()
  leeways = @leeways.chunks(block_count).map(row => row.reversed()).flatten()
  Cells {
    ..self,
    kept,
    picture: Picture { width: kept.width, height: kept.height, tones, kept },
    leeways,
  }
}

fn mean_row(scan: Scan, side: Int, row: Int) -> List<Tone?> {
  var sums = List<Tone>.filled(scan.width, [0.0; 3]), counts = List<F32>.filled(scan.width, 0.0)
  for y in row * side..min(scan.height, (row + 1) * side) {
    for x, color in scan.row(y) {
      weight: F32 = if scan.kept?.has(x, y) else true { 1.0 } else { 0.0 }
      add_weighted(edit sums[x], tone_of(color), weight)
      counts[x] += weight
    }
  }

  List.filled_by(scan.width.ceil_div(side), cell => {
    count = counts.chunk_up_to(cell, side).sum()
    if count == 0.0 { return none }
    var mean: Tone = [0.0; 3]
    for sum in sums.chunk_up_to(cell, side) { add_weighted(edit mean, sum, 1.0 / count) }
    mean
  })
}

// Returns the median difference between neighbors in a block, per channel.
fn noise(picture: Picture, block: Int) -> F32 {
  (left, right) = block_range(block % block_count, picture.width)
  (top, bottom) = block_range(block / block_count, picture.height)
  var differences = List<F32>()
  for y in top..bottom {
    for x in left + 1..right by 2 {
      if not (picture.keeps(x - 1, y) and picture.keeps(x, y)) { continue }
      differences.push(gaps(picture.row(y)[x - 1], picture.row(y)[x]).sum() / 3.0)
    }
  }

  if differences.is_empty() { 0.0 } else { median(differences) }
}

// A picture with few cells has blocks with none.
fn block_range(number: Int, extent: Int) -> (Int, Int) {
  ((number * extent).ceil_div(block_count), ((number + 1) * extent).ceil_div(block_count))
}

fn median(levels: [F32]) -> F32 { levels.sorted_by(level => level)[levels.size / 2] }

inline fn gaps(a: Tone, b: Tone) -> Tone {
  [(a[0] - b[0]).abs(), (a[1] - b[1]).abs(), (a[2] - b[2]).abs()]
}

inline fn is_within(a: Tone, b: Tone, levels: F32) -> Bool {
  [red, green, blue] = gaps(a, b)
  red <= levels and green <= levels and blue <= levels
}

// Returns how many whole cells fit in a length.
pub fn Cells.within(self, millimeters: F64) -> Int {
  (millimeters / @millimeters + 1e-9).to_int_clamped(0, @kept.width + @kept.height)
}

// Returns the usual color of some neighboring cells, which a speck on them doesn't change.
pub fn Cells.seed(self, places: [(Int, Int)]) -> Seed? {
  (x, y) = try places.get(places.size / 2)
  tones = places.map(((column, row)) => @picture.row(row)[column])
  var usual: Tone = [0.0; 3]
  for channel, edit level in usual { level = median(tones.map(tone => tone[channel])) }
  Seed { x, y, tone: usual }
}

// Returns whether two kept cells that are near each other have different colors.
pub fn Cells.differ(self, place: (Int, Int), other: (Int, Int)) -> Bool {
  (x, y) = place
  (own, others) = (@picture.row(y)[x], @picture.row(other.1)[other.0])
  @kept.has(x, y)
    and @kept.has(other.0, other.1)
    and not is_within(own, others, @leeways[@block_of(x, y)])
}

// Marks the kept cells that have a seed's color, in the light that falls on them.
pub fn Cells.like(self, seed: Seed) -> Mask {
  colors = @lit(seed)
  columns = List.filled_by(@kept.width, x => @block_of(x, 0))
  rows = List.filled_by(@kept.height, y => @block_of(0, y))
  Mask.of(@kept.width, @kept.height, (x, y) => {
    if not @kept.has(x, y) { return false }

    // A block that also holds a similar color may have followed that, so its neighbors count too.
    (tone, block) = (@picture.row(y)[x], rows[y] + columns[x])
    is_within(tone, colors[block], @leeways[block])
      or around(block).any(other => is_within(tone, colors[other], @leeways[block]))
  })
}

fn Cells.block_of(self, x: Int, y: Int) -> Int {
  y * block_count / @kept.height * block_count + x * block_count / @kept.width
}

// Returns a block's neighbors. At the picture's edge, the block stands in for those that it lacks.
inline fn around(block: Int) -> [Int; 4] {
  (column, row) = (block % block_count, block / block_count)
  [
    if column > 0 { block - 1 } else { block },
    if column < block_count - 1 { block + 1 } else { block },
    if row > 0 { block - block_count } else { block },
    if row < block_count - 1 { block + block_count } else { block },
  ]
}

fn is_outermost(block: Int) -> Bool { around(block).has(block) }

// Follows a seed's color from block to block as the light changes, and returns it for each.
fn Cells.lit(self, seed: Seed) -> List<Tone> {
  var colors = List<Tone?>.filled(block_count * block_count, none)
  var is_shown = List.filled(colors.size, false)

  // A block that doesn't show the color takes a neighbor's once no other way is left, and keeps
  // that unless the color is picked up again beside it.
  var waiting = Deque<(Int, Tone)>(), bare = Deque<(Int, Tone)>()
  waiting.push_back((@block_of(seed.x, seed.y), seed.tone))
  loop {
    must_show = not waiting.is_empty()
    (block, nearby) = (waiting.pop_front() else bare.pop_front()) else break
    if is_shown[block] or (not must_show and colors[block] is not none) { continue }
    color = (if must_show { @color_near(block, nearby) } else { nearby }) else {
      bare.push_back((block, nearby))
      continue
    }

    colors[block] = color
    is_shown[block] = must_show

    // A narrow rim of lid has to be followed before a similar color in the cloth takes its blocks.
    for next in around(block) {
      if must_show and is_outermost(block) and is_outermost(next) {
        waiting.push_front((next, color))
      } else {
        waiting.push_back((next, color))
      }
    }
  }

  colors.map(color => color else panic("every block is reached"))
}

// Returns the mean of a block's cells that have a color, if they're at least a line's worth.
fn Cells.color_near(self, block: Int, color: Tone) -> Tone? {
  (left, right) = block_range(block % block_count, @kept.width)
  (top, bottom) = block_range(block / block_count, @kept.height)
  if left == right or top == bottom { return color }

  var sum: Tone = [0.0; 3], count = 0
  for y in top..bottom {
    for x in left..right {
      tone = @picture.row(y)[x]
      if not (@kept.has(x, y) and is_within(tone, color, @leeways[block])) { continue }
      add_weighted(edit sum, tone, 1.0)
      count += 1
    }
  }

  if 2 * count < min(right - left, bottom - top) { return none }
  mean = [sum[0] / F32(count), sum[1] / F32(count), sum[2] / F32(count)]
  if is_within(mean, color, light_per_block) { mean } else { none }
}
