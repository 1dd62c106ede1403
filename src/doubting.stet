// Says when to look at the swatch. A scan can't settle whether its cloth lay wavy or its motifs
// really alternate, so a smaller repeat that only fits a looser tolerance is given as a doubt.

import ./measuring { Layout }

// What the same scan is given at twice the tolerance.
pub data Doubt {
  // Each size is none if it wouldn't be measured.
  across_millimeters: F64?,
  along_millimeters: F64?,
  layout: Layout,
  mismatch: F64,
}
