// Finds the swatch in a scan of the scanner's whole bed.

import ./cells { Cells }
import ./lid
import ./mask { Mask }
import ./picture { Scan }
import ./selvedge

// Marks the pixels that are on the swatch, away from its edges and its selvedge. Beside a box,
// that may take in some that aren't kept.
pub fn pixels_of(scan: Scan, dots_per_inch: F64) -> Mask {
  cells = Cells.of(scan, dots_per_inch)
  cloth = selvedge.trimmed(cells, lid.swatch_cells(cells))
  columns = List.filled_by(scan.width, x => x / cells.side)
  rows = List.filled_by(scan.height, y => y / cells.side)
  Mask.of(scan.width, scan.height, (x, y) => cloth.has(columns[x], rows[y]))
}
