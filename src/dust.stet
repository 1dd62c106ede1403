// Tells dust from the parts of a swatch or of its print.
//
// The larger a mark is, the more it takes to call it dust:
// - A speck, of under 1 mm, always is.
// - A clump, of up to 3 mm, is unless there are enough like it to be a print's small motifs.
// - A stray, of any size, is if it's tiny beside a swatch that's one solid part.
//
// Clumps and strays are judged against the other marks. A plain area, such as a selvedge or a
// second piece of lid, is no print and would make real motifs seem few and tiny. So it's set aside
// before they're judged, and kept.

import ./cells { Cells }
import ./margins
import ./mask { Mask }
import ./shapes { Part }

const speck_millimeters = 1.0

// Specks that touch, or are blurred, make a mark of up to this size.
const clump_millimeters = 3.0

// A print's small motifs are at least this many, and have this share of its ink.
const least_small_motifs = 8
const least_small_share = 0.02

// A swatch is solid if one part has this share of all the marks. A print on a ground of the lid's
// color is in many parts, and none of those is a stray.
const solid_share = 0.9

// A stray is under this share of a solid swatch.
const stray_share = 0.005

// An area is still plain if dust and shadow give this share of it other colors.
const blemished_share = 0.05

// Returns the parts of a print, from marks on all that differs from one of its colors. They're
// inside the swatch, where even a tiny motif beside a large one is print, so none is a stray.
pub fn print_parts(cells: Cells, marks: Mask) -> List<Part> {
  without_clumps(cells, without_specks(cells, marks))
}

// Returns the parts of a swatch, from marks on all that differs from the lid. Each of
// `corner_colors` marks the cells that have the color of one of the scan's corners.
pub fn swatch_parts(cells: Cells, marks: Mask, corner_colors: [Mask]) -> List<Part> {
  var parts = without_specks(cells, marks)
  plain = set_plain_aside(cells, edit parts, corner_colors)
  plain + without_strays(cells, without_clumps(cells, parts))
}

// Returns the connected parts of some marks, less the specks.
fn without_specks(cells: Cells, marks: Mask) -> List<Part> {
  // A speck may reach into a cell at each end.
  widest = cells.within(0.999 * speck_millimeters) + 2
  shapes.parts(marks).filter(part => part.span() > widest)
}

fn without_clumps(cells: Cells, parts: [Part]) -> List<Part> {
  large = parts.filter(part => part.span() > cells.within(clump_millimeters))
  (all_ink, large_ink) = (parts.sum(part => part.area()), large.sum(part => part.area()))
  are_motifs = parts.size - large.size >= least_small_motifs
    and F64(all_ink - large_ink) >= least_small_share * F64(all_ink)
  if are_motifs { parts } else { large }
}

// Compression may blur a speck until it's as large as a motif. It's still no part of a solid
// swatch, which is wider than a selvedge could be.
fn without_strays(cells: Cells, parts: [Part]) -> List<Part> {
  body = parts.max_by(part => part.area()) else return []
  area = body.area()
  is_solid = F64(area) >= solid_share * F64(parts.sum(part => part.area()))
    and area > body.height() * margins.selvedge_reach(cells)
  parts.filter(part => not is_solid or F64(part.area()) >= stray_share * F64(area))
}

// Takes out the largest part and returns it, if it's a plain area of a corner's color.
fn set_plain_aside(cells: Cells, edit parts: List<Part>, corner_colors: [Mask]) -> List<Part> {
  largest = parts.find_max_by(part => part.area()) else return []
  if not corner_colors.any(like => is_plain(cells, parts[largest], like)) { return [] }
  [parts.swap_remove(largest)]
}

// Returns whether a part has one color all over, but for any selvedge down its left or its right.
fn is_plain(cells: Cells, part: Part, like: Mask) -> Bool {
  reach = margins.selvedge_reach(cells)
  others = part.runs.sum(run => {
    row = like.row(run.y)[run.left..run.right]
    left = row.find(true) else row.size
    right = row.size - 1 - (row.find_last_where(mark => mark) else -1)
    row.count(mark => not mark) - min(max(left, right), reach)
  })

  F64(others) <= blemished_share * F64(part.area())
}
