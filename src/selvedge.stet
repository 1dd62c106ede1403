// Finds a plain selvedge down the left or the right of a swatch.
//
// Any band of one color there may be a selvedge. It's cloth if the print has such a band of its
// own, with the same motifs beside it.

import parallel
import ./cells { Cells, Seed }
import ./dust
import ./margins
import ./mask { Mask }
import ./shapes { grown }
import ./vector { round_int }

// How far apart the depths are.
const depth_millimeters = 1.5

// A band's color is in the print if it covers this share of the swatch beyond the band. That takes
// in the other edges, with their scraps of shadow and lid, so a trace isn't enough.
const printed_share_of_swatch = 0.01

// A line that finds under this share of the gaps that another does has missed the print's.
const least_gap_share = 0.5

// How much two bands or two columns of motifs may differ in width, and still be the same.
const slack_millimeters = 1.5

// About the tangent of 10°, which is the most that a swatch may be tilted.
const steepest_slope = 0.18

// How many rows give a band its color.
const seed_length = 7

// Where a band is looked for from, besides the swatch's own inset edge. A narrow band is nearly
// gone there, so one depth is further out. Shadow may be left between teeth, so two are further in.
type Depth = outer | own | inner | innermost

// The swatch's cells, out to each depth.
type Outlines { outer: Mask, own: Mask, inner: Mask, innermost: Mask }

fn Outlines.of(cells: Cells, swatch: Mask) -> Outlines {
  (right, bottom) = (swatch.width - 1, swatch.height - 1)
  around = Mask.of(swatch.width, swatch.height, (x, y) => {
    x == 0 or x == right or y == 0 or y == bottom or not swatch.has(x, y)
  })

  pace = cells.within(depth_millimeters)
  Outlines {
    outer: grown(swatch, pace).within(cells.kept),
    own: swatch,
    inner: swatch.without(grown(around, pace)),
    innermost: swatch.without(grown(around, 2 * pace)),
  }
}

fn Outlines.at(self, depth: Depth) -> read Mask {
  match depth {
    :outer => @outer
    :own => @own
    :inner => @inner
    :innermost => @innermost
  }
}

fn Outlines.mirrored(self) -> Outlines {
  Outlines {
    outer: @outer.mirrored(),
    own: @own.mirrored(),
    inner: @inner.mirrored(),
    innermost: @innermost.mirrored(),
  }
}

// The line that's at `x` in the top row, and moves `slope` to the right with each row.
type Line { x: F64, slope: F64 }

fn Line.at(self, y: Int) -> F64 { @x + @slope * F64(y) }

// Returns a swatch's cells without its selvedges.
pub fn trimmed(cells: Cells, swatch: Mask) -> Mask {
  outlines = Outlines.of(cells, swatch)
  (left, mirrored_right) = parallel.both_complete(
    () => trimmed_left(cells, outlines),
    () => trimmed_left(cells.mirrored(), outlines.mirrored()),
  )

  left.within(mirrored_right.mirrored())
}

fn trimmed_left(cells: Cells, outlines: Outlines) -> Mask {
  edges = Depth.all.map(depth => (depth, starts(outlines.at(depth))))
  var lines = List<Line>(), tried = List<Mask>()
  for seed in edges.reversed().flat_map(((_, edge)) => seeds(cells, edge)) {
    if tried.any(like => like.has(seed.x, seed.y)) { continue }
    like = cells.like(seed)
    motifs = dust.print_parts(cells, outlines.outer.without(like))
    print = shapes.mask_of(motifs, like.width, like.height)
    bands = edges.filter_map(((depth, edge)) => {
      // What's outside the swatch's own edge may be lid, so a band is never measured there.
      outline = outlines.at(if depth is :outer { :own } else { depth })
      (depth, Band.of(cells, try band_end(print, edge), outline, like, print))
    })

    lines.extend(selvedge_ends(cells, bands))
    tried.push(like)
  }

  (swatch, inset) = (outlines.own, F64(margins.inset(cells)))
  Mask.of(swatch.width, swatch.height, (x, y) => {
    swatch.has(x, y) and lines.all(line => F64(x) >= line.at(y) + inset - 0.5)
  })
}

// `bands` are those of one color, each with the depth that it was found from.
fn selvedge_ends(cells: Cells, bands: [(Depth, Band)]) -> List<Line> {
  // A line that stops at a scrap of shadow counts the selvedge itself among its gaps.
  most_gaps =
    (bands.map(((_, band)) => band.all_gaps()).max() else 0) - margins.widest_selvedge(cells)
  bands
    .filter(((depth, band)) => band.is_trusted(cells, depth, most_gaps) and band.is_selvedge(cells))
    .map(((_, band)) => band.end)
}

// Returns the first marked place of each row that has one.
fn starts(mask: Mask) -> List<(Int, Int)> {
  List
    .filled_by(mask.height, y => mask.row(y).find(true).map(x => (x, y)))
    .filter_map(place => place)
}

// A tilted selvedge may run off the scan, so its color is looked for at the middle of the edge, and
// then an eighth from each end.
fn seeds(cells: Cells, edge: [(Int, Int)]) -> List<Seed> {
  [4, 1, 7].filter_map(
    eighth => cells.seed(edge[edge.size * eighth / 8..].first_items(seed_length))
  )
}

// Returns the line that leaves the most cells between an edge and the print, if they make a band.
fn band_end(print: Mask, edge: [(Int, Int)]) -> Line? {
  ends = edge.filter_map(((x, y)) => print.row(y)[x..].find(true).map(gap => (x + gap, y)))
  if ends.is_empty() { return none }

  // From one slope to the next, the line moves by a cell at each end of the edge.
  pace = 2.0 / F64(edge.size)
  count = (steepest_slope / pace).to_int() else panic("an edge is no longer than the scan")
  lines = List.filled_by(2 * count + 1, i => {
    slope = pace * F64(i - count)
    Line {
      x: ends.map(((x, y)) => F64(x) - slope * F64(y)).min() else panic("there are ends"),
      slope,
    }
  })

  best = try lines.max_by(line => edge.sum(((x, y)) => max(0.0, line.at(y) - F64(x))))

  // A tilted edge goes in steps, so it's a cell from any line here and there.
  if edge.any(((x, y)) => best.at(y) - F64(x) >= 2.0) { best } else { none }
}

// A band of one color down the left of a swatch. Its widths are in cells.
type Band {
  end: Line,
  // Three quarters of its rows are at least this wide.
  width: Int,
  // Whether the rest of the cloth has its color.
  is_printed: Bool,
  // The width of the print between it and the first gap.
  beside: Int,
  // Each gap in the print that has its color all the way down, and the print beside that.
  gaps: List<(Int, Int)>,
}

fn Band.of(cells: Cells, line: Line, swatch: Mask, like: Mask, print: Mask) -> Band {
  // A tilted swatch's first and last rows start on its top and bottom. So an eighth of the rows and
  // the tilt's rise are skipped at each end, but never the middle quarter. Other rows may start
  // where the scan or a box cuts the band off.
  edge = starts(swatch)
  corner = min(edge.size / 8 + round_int(line.slope.abs() * F64(swatch.width)), 3 * edge.size / 8)
  widths = edge[corner..edge.size - corner].filter_map(((x, y)) => {
    width = round_int(line.at(y)) - x
    if width < 1 and (x == 0 or not cells.kept.has(x - 1, y)) { none } else { width }
  })

  // The cells of the color and of the print in each column, which leans as the line does.
  var colored = List.filled(2 * swatch.width + swatch.height, 0), printed = copy colored
  margin = 2 * cells.within(depth_millimeters)
  for y in margin..swatch.height - margin {
    start = round_int(line.at(y))
    for x in max(0, start)..swatch.width {
      // Any shadow that's left at the top or the bottom would close a gap.
      if not (swatch.has(x, y - margin) and swatch.has(x, y) and swatch.has(x, y + margin)) {
        continue
      }

      if like.has(x, y) { colored[x - start] += 1 }
      if print.has(x, y) { printed[x - start] += 1 }
    }
  }

  // The runs of columns begin with the print, and then gaps and print take turns.
  first = printed.find_where(count => count > 0) else 0
  last = printed.find_last_where(count => count > 0) else 0
  is_gap = List.filled_by(last + 1 - first, i => colored[first + i] > 0 and printed[first + i] == 0)
  runs = is_gap.chunks_by(gap => gap).map(run => run.size)
  Band {
    end: line,
    width: widths.sorted().get(widths.size / 4) else 0,
    is_printed: F64(colored.sum()) >= printed_share_of_swatch * F64(swatch.count()),
    beside: first + runs[0],
    gaps: List.filled_by(runs.size / 2, i => (runs[2 * i + 1], runs[2 * i + 2])),
  }
}

fn Band.all_gaps(self) -> Int { @gaps.sum(((gap, _)) => gap) }

// A band of one of the print's colors may only seem to be there, by where it was looked for.
fn Band.is_trusted(self, cells: Cells, depth: Depth, most_gaps: Int) -> Bool {
  if not @is_printed { return true }

  // A line that a motif at the edge has turned aside doesn't find the print's gaps.
  if F64(@all_gaps()) < least_gap_share * F64(most_gaps) { return false }

  // Outside the inset it may end at a scrap of lid, and further in it may be a narrow gap.
  match depth {
    :outer => false
    :own => true
    :inner | :innermost => @width > cells.within(slack_millimeters)
  }
}

fn Band.is_selvedge(self, cells: Cells) -> Bool {
  slack = cells.within(slack_millimeters)
  widest_gap = @gaps.map(((gap, _)) => gap).max() else 0
  if @width > margins.widest_selvedge(cells) + widest_gap + slack { return false }
  if not @is_printed { return true }

  // A selvedge of the ground's color makes a band that's too wide, or cuts the motifs short. The
  // swatch's far edge may cut the last ones short too, which matters if there are no others.
  @width >= 1 and not @gaps.any(((gap, beside)) => {
    @width <= gap + slack
      and beside <= @beside + slack
      and (@gaps.size == 1 or @beside <= beside + slack)
  })
}
