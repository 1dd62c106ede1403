// Finds a plain selvedge down the left or the right of a swatch.
//
// Any band of one color there may be a selvedge. It's cloth if the print has such a band of its
// own, with the same motifs beside it.

import parallel
import ./cells { Cells, Seed }
import ./dust
import ./margins
import ./mask { Mask }
import ./shapes { grown }
import ./vector { round_int }

// A band is looked for from the inset edge. A narrow one is nearly gone there, and shadow may be
// left between teeth, so it's also looked for from this much further out, and twice further in.
const depth_millimeters = 1.5

// A color that covers less of the cloth than this isn't in its print.
const least_print_share = 0.01

// How much two bands or two columns of motifs may differ in width, and still be the same.
const slack_millimeters = 1.5

// About the tangent of 10°, which is the most that a swatch may be tilted.
const steepest_slope = 0.18

// How many rows give a band its color.
const seed_length = 7

// The line that's at `x` in the top row, and moves `slope` to the right with each row.
type Line { x: F64, slope: F64 }

fn Line.at(self, y: Int) -> F64 { @x + @slope * F64(y) }

// Returns a swatch's cells without its selvedges.
pub fn trimmed(cells: Cells, swatch: Mask) -> Mask {
  (right, bottom) = (swatch.width - 1, swatch.height - 1)
  around = Mask.of(swatch.width, swatch.height, (x, y) => {
    x == 0 or x == right or y == 0 or y == bottom or not swatch.has(x, y)
  })

  pace = cells.within(depth_millimeters)
  depths = [
    grown(swatch, pace).within(cells.kept),
    copy swatch,
    swatch.without(grown(around, pace)),
    swatch.without(grown(around, 2 * pace)),
  ]

  (left, mirrored_right) = parallel.both_complete(
    () => trimmed_left(cells, depths),
    () => trimmed_left(cells.mirrored(), depths.map(mask => mask.mirrored())),
  )

  left.within(mirrored_right.mirrored())
}

// `depths` is the swatch with a little more of its edges, as it is, and with ever less.
fn trimmed_left(cells: Cells, depths: [Mask]) -> Mask {
  (wider, swatch) = (depths[0], depths[1])
  edges = depths.map(mask => starts(mask))
  var lines = List<Line>(), tried = List<Mask>()
  for seed in edges.reversed().flat_map(edge => seeds(cells, edge)) {
    if tried.any(like => like.has(seed.x, seed.y)) { continue }
    like = cells.like(seed)
    motifs = dust.print_parts(cells, wider.without(like))
    print = shapes.mask_of(motifs, like.width, like.height)
    bands = List.filled_by(edges.size, i => {
      band_end(print, edges[i]).map(line => Band.of(cells, line, depths[max(1, i)], like, print))
    })

    lines.extend(selvedge_ends(cells, bands))
    tried.push(like)
  }

  inset = F64(margins.inset(cells))
  Mask.of(swatch.width, swatch.height, (x, y) => {
    swatch.has(x, y) and lines.all(line => F64(x) >= line.at(y) + inset - 0.5)
  })
}

// `bands` are those of one color, as they were found from each depth.
fn selvedge_ends(cells: Cells, bands: [Band?]) -> List<Line> {
  // A line that stops at a scrap of shadow counts the selvedge itself among its gaps.
  most_gaps =
    (bands.filter_map(band => band?.all_gaps()).max() else 0) - margins.widest_selvedge(cells)
  var lines = List<Line>()
  for depth, found in bands {
    band = found else continue
    if band.is_printed {
      // Outside the inset it may end at a scrap of lid, and further in it may be a narrow gap.
      if depth == 0 or (depth > 1 and band.width <= cells.within(slack_millimeters)) { continue }

      // A line that a motif at the edge has turned aside doesn't find the print's gaps.
      if 2 * band.all_gaps() < most_gaps { continue }
    }

    if band.is_selvedge(cells) { lines.push(band.end) }
  }

  lines
}

// Returns the first marked place of each row that has one.
fn starts(mask: Mask) -> List<(Int, Int)> {
  List
    .filled_by(mask.height, y => mask.row(y).find(true).map(x => (x, y)))
    .filter_map(place => place)
}

// A tilted selvedge may run off the scan, so its color is looked for near each end too.
fn seeds(cells: Cells, edge: [(Int, Int)]) -> List<Seed> {
  [4, 1, 7].filter_map(
    eighth => cells.seed(edge[edge.size * eighth / 8..].first_items(seed_length))
  )
}

// Returns the line that leaves the most cells between an edge and the print, if they make a band.
fn band_end(print: Mask, edge: [(Int, Int)]) -> Line? {
  ends = edge.filter_map(((x, y)) => print.row(y)[x..].find(true).map(gap => (x + gap, y)))
  if ends.is_empty() { return none }

  // From one slope to the next, the line moves by a cell at each end of the edge.
  pace = 2.0 / F64(edge.size)
  count = (steepest_slope / pace).to_int() else panic("an edge is no longer than the scan")
  lines = List.filled_by(2 * count + 1, i => {
    slope = pace * F64(i - count)
    Line {
      x: ends.map(((x, y)) => F64(x) - slope * F64(y)).min() else panic("there are ends"),
      slope,
    }
  })

  best = try lines.max_by(line => edge.sum(((x, y)) => max(0.0, line.at(y) - F64(x))))

  // A tilted edge goes in steps, so it's a cell from any line here and there.
  if edge.any(((x, y)) => best.at(y) - F64(x) >= 2.0) { best } else { none }
}

// A band of one color down the left of a swatch. Its widths are in cells.
type Band {
  end: Line,
  // Three quarters of its rows are at least this wide.
  width: Int,
  // Whether the rest of the cloth has its color.
  is_printed: Bool,
  // The width of the print between it and the first gap.
  beside: Int,
  // Each gap in the print that has its color all the way down, and the print beside that.
  gaps: List<(Int, Int)>,
}

fn Band.of(cells: Cells, line: Line, swatch: Mask, like: Mask, print: Mask) -> Band {
  // A tilted swatch's first and last rows start on its top and bottom. Other rows may start where
  // the scan or a box cuts the band off.
  edge = starts(swatch)
  corner = min(edge.size / 8 + round_int(line.slope.abs() * F64(swatch.width)), 3 * edge.size / 8)
  widths = edge[corner..edge.size - corner].filter_map(((x, y)) => {
    width = round_int(line.at(y)) - x
    if width < 1 and (x == 0 or not cells.kept.has(x - 1, y)) { none } else { width }
  })

  // The cells of the color and of the print in each column, which leans as the line does.
  var colored = List.filled(2 * swatch.width + swatch.height, 0), printed = copy colored
  margin = 2 * cells.within(depth_millimeters)
  for y in margin..swatch.height - margin {
    start = round_int(line.at(y))
    for x in max(0, start)..swatch.width {
      // Any shadow that's left at the top or the bottom would close a gap.
      if not (swatch.has(x, y - margin) and swatch.has(x, y) and swatch.has(x, y + margin)) {
        continue
      }

      if like.has(x, y) { colored[x - start] += 1 }
      if print.has(x, y) { printed[x - start] += 1 }
    }
  }

  // The runs of columns begin with the print, and then gaps and print take turns.
  first = printed.find_where(count => count > 0) else 0
  last = printed.find_last_where(count => count > 0) else 0
  is_gap = List.filled_by(last + 1 - first, i => colored[first + i] > 0 and printed[first + i] == 0)
  runs = is_gap.chunks_by(gap => gap).map(run => run.size)
  Band {
    end: line,
    width: widths.sorted().get(widths.size / 4) else 0,
    is_printed: F64(colored.sum()) >= least_print_share * F64(swatch.count()),
    beside: first + runs[0],
    gaps: List.filled_by(runs.size / 2, i => (runs[2 * i + 1], runs[2 * i + 2])),
  }
}

fn Band.all_gaps(self) -> Int { @gaps.sum(((gap, _)) => gap) }

fn Band.is_selvedge(self, cells: Cells) -> Bool {
  slack = cells.within(slack_millimeters)
  widest_gap = @gaps.map(((gap, _)) => gap).max() else 0
  if @width > margins.widest_selvedge(cells) + widest_gap + slack { return false }
  if not @is_printed { return true }

  // A selvedge of the ground's color makes a band that's too wide, or cuts the motifs short. The
  // swatch's far edge may cut the last ones short too, which matters if there are no others.
  @width >= 1 and not @gaps.any(((gap, beside)) => {
    @width <= gap + slack
      and beside <= @beside + slack
      and (@gaps.size == 1 or @beside <= beside + slack)
  })
}
