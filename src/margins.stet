// How far the edges of a swatch reach into it. Each width is in cells.

import ./cells { Cells }

const inset_millimeters = 2.75
const widest_selvedge_millimeters = 20.0

// How much is given up inside an edge, at most, to be rid of shadow and fray.
pub fn inset(cells: Cells) -> Int { cells.within(inset_millimeters) }

pub fn widest_selvedge(cells: Cells) -> Int { cells.within(widest_selvedge_millimeters) }

// How far a selvedge may reach from a side, together with the shadow and fray outside it.
pub fn selvedge_reach(cells: Cells) -> Int {
  cells.within(widest_selvedge_millimeters + inset_millimeters)
}
