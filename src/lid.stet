// Finds the scanner's lid around a swatch.
//
// A swatch is convex, so each piece of the lid holds a corner of the scan. Each corner's color is
// tried as the lid's, and the swatch is then the hull around all that has another color.

import ./cells { Cells, Seed }
import ./dust
import ./lighting { uneven_light }
import ./margins
import ./mask { Mask }
import ./shapes { Hull, grown }

// How deep pinking or an uneven edge may cut into a swatch.
const deepest_notch_millimeters = 6.0

// A notch narrows, so it fills at most this share of a rectangle that's as wide as its mouth. A
// pinked one fills a half, and a gap between stripes nearly all.
const notch_share = 2.0 / 3.0

// How many cells along the scan's border give a corner its color.
const seed_length = 7

// Light changes the three channels alike, to within this many levels.
const greatest_tint: F32 = 12.0

// A corner's color is in the print if it covers this share of the swatch's middle. Nothing but
// cloth is there, so a trace is enough.
const printed_share_of_middle = 0.002

// What's surely lid counts this many times its area. A color may be the lid's unless another's
// score is `rival_factor` times its own.
const sure_factor = 100
const rival_factor = 10

// Marks the cells that are well inside the swatch.
pub fn swatch_cells(cells: Cells) -> Mask {
  Mask { width, height, .. } = cells.kept

  // Each color at a corner, and the cells that have it.
  var seeds = List<Seed>(), likes = List<Mask>()
  for places in corners(cells) {
    if likes.any(like => places.all(((x, y)) => like.has(x, y))) { continue }
    seed = cells.seed(places) else panic("a corner has cells")
    seeds.push(seed)
    likes.push(cells.like(seed))
  }

  hulls = likes.map(
    like => Hull.of(dust.swatch_parts(cells, cells.kept.without(like), likes), width, height)
  )
  middle = middle_of(cells, hulls)
  is_printed = likes.map(like => is_in_print(like, middle))
  scores = List.filled_by(hulls.size, i => score(cells, hulls[i], is_printed[i]))
  best = scores.find_max_by(own => own) else return cells.kept

  // The lid may be in several pieces, and a color that isn't in the print is at least a selvedge.
  chosen = List.filled_by(hulls.size, i => i).filter(i => {
    rival_factor * scores[i] >= scores[best]
      or is_same_color(seeds[i], seeds[best])
      or not is_printed[i]
  })

  edged = grown(edges_at_border(cells), max(0, margins.inset(cells) - 1))
  var swatch = cells.kept.without(edged)
  if chosen.size == 1 {
    return swatch.within(inside_of(cells, likes[best], hulls[best], is_printed[best]))
  }

  // One piece of lid may have stretched the hull for another, so each is drawn again.
  core =
    Mask.of(width, height, (x, y) => chosen.all(i => hulls[i].depth(x, y) >= 0)).within(cells.kept)
  for i in chosen {
    hull = Hull.of(dust.swatch_parts(cells, core.without(likes[i]), likes), width, height)
    swatch = swatch.within(inside_of(cells, likes[i], hull, is_printed[i]))
  }

  swatch
}

// If a swatch lies against the bed's side, the scan may show only its shadow there, or a sliver of
// lid that's narrower than a cell. This marks the long stretches of the border that differ from the
// cells just inside them.
fn edges_at_border(cells: Cells) -> Mask {
  Mask { width, height, .. } = cells.kept
  inset = margins.inset(cells)
  (across, down) = (min(inset, width - 1), min(inset, height - 1))
  unlike = Mask.of(width, height, (x, y) => {
    (x == 0 and cells.differ((x, y), (across, y)))
      or (x == width - 1 and cells.differ((x, y), (x - across, y)))
      or (y == 0 and cells.differ((x, y), (x, down)))
      or (y == height - 1 and cells.differ((x, y), (x, y - down)))
  })

  shapes.mask_of(shapes.parts(unlike).filter(part => part.span() > 2 * inset), width, height)
}

// Returns the cells at each end of each side of the scan, or of what the boxes leave of it.
fn corners(cells: Cells) -> List<List<(Int, Int)>> {
  (rows, columns) = (cells.kept.row_counts(), cells.kept.column_counts())
  top = rows.find_where(count => count > 0) else return []
  left = columns.find_where(count => count > 0) else return []
  bottom = rows.find_last_where(count => count > 0) else return []
  right = columns.find_last_where(count => count > 0) else return []
  sides = [top, bottom].map(y => List.filled_by(columns.size, x => (x, y)))
    + [left, right].map(x => List.filled_by(rows.size, y => (x, y)))

  sides.flat_map(side => {
    places = side.filter(((x, y)) => cells.kept.has(x, y))
    [places.first_items(seed_length).list(), places.last_items(seed_length).list()]
  })
}

// Returns the cells in the middle half, each way, of what's inside every hull. That's cloth, and it
// holds a whole repeat if the swatch shows two.
fn middle_of(cells: Cells, hulls: [Hull]) -> Mask {
  Mask { width, height, .. } = cells.kept
  core = Mask.of(width, height, (x, y) => hulls.all(hull => hull.depth(x, y) >= 0))
  (left, right) = middle_half(core.column_counts())
  (top, bottom) = middle_half(core.row_counts())
  Mask.of(width, height, (x, y) => left <= x < right and top <= y < bottom and cells.kept.has(x, y))
}

fn middle_half(counts: [Int]) -> (Int, Int) {
  start = counts.find_where(count => count > 0) else return (0, 0)
  length = counts.count(count => count > 0)
  (start + length / 4, start + length - length / 4)
}

// With no middle to look at, any color may be in the print.
fn is_in_print(like: Mask, middle: Mask) -> Bool {
  F64(like.within(middle).count()) >= printed_share_of_middle * F64(middle.count())
}

// The likeliest lid is the color that leaves out the most. But a bare margin of the print may be
// larger than a rim of lid, which is known by being neither in the print nor where a selvedge may
// be.
fn score(cells: Cells, hull: Hull, is_printed: Bool) -> Int {
  reach = margins.selvedge_reach(cells)
  is_beyond_selvedge = hull.rows.any(row => {
    ends = row else return true
    ends.first > reach or ends.last < cells.kept.width - 1 - reach
  })

  left_out = cells.kept.marks.size - hull.area()
  if is_beyond_selvedge and not is_printed { sure_factor * left_out } else { left_out }
}

// Returns whether two colors differ by no more than the light may, from corner to corner.
fn is_same_color(a: Seed, b: Seed) -> Bool {
  differences = [0, 1, 2].map(channel => a.tone[channel] - b.tone[channel])
  light = differences.sum() / 3.0
  light.abs() <= 2.0 * uneven_light + greatest_tint
    and differences.all(difference => (difference - light).abs() <= greatest_tint)
}

// Marks the cells that are in a hull, and clear of the lid that's around and in it. `like` marks
// those of the lid's color.
fn inside_of(cells: Cells, like: Mask, hull: Hull, is_printed: Bool) -> Mask {
  Mask { width, height, .. } = like
  (inset, deepest) = (margins.inset(cells), cells.within(deepest_notch_millimeters))

  // If the print has the lid's color, only a shallow bay of it that narrows is a notch. The rest is
  // ground. Leaving out the hull's rim keeps one bay from running into the next.
  rim = if is_printed { 2 } else { 0 }
  bays = shapes.parts(Mask.of(width, height, (x, y) => like.has(x, y) and hull.depth(x, y) >= rim))
  notches = bays.filter(bay => {
    if not is_printed { return bay.any((x, y) => hull.depth(x, y) <= deepest) }
    depth = bay.max((x, y) => hull.depth(x, y))
    mouth = bay.count((x, y) => hull.depth(x, y) == rim)
    depth <= deepest and F64(bay.area()) <= notch_share * F64(mouth * (depth + 2 - rim))
  })

  // A notch that may be a motif isn't worth giving up the cloth around it.
  notched =
    grown(shapes.mask_of(notches, width, height), if is_printed { min(rim, inset) } else { inset })
  edged =
    grown(Mask.of(width, height, (x, y) => cells.kept.has(x, y) and hull.depth(x, y) < 0), inset)
  cells.kept.without(notched).without(edged)
}
