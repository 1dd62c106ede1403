# Notes

## Open questions about the spec
- **How much is "within tolerance"?** The spec gives no number. Here a mismatch is the share of the
  print's contrast that differs between the scan and a shifted copy, from 0 (the same) to about 1
  (unrelated). The caller sets the tolerance, and the usual one is 0.1. So if alternate motifs differ
  only in a small detail, the smaller repeat is reported until the tolerance is lowered.
- **What is a half-drop's repeat across?** Here it's the width of one column. The motif is back at
  the same height after two columns.
- **Is a repeat the same in a tilted scan?** Here it is: the tile is straightened, and its
  whole-pixel steps are those of the straightened cloth.

## Rules that must always hold
1. A preview repeats exactly at the whole-pixel steps that I was given.
2. I get no measurement for a direction in which the scan shows fewer than two repeats.
3. When several repeats fit within tolerance, I get the smallest.
4. The size that I quote from is the print's real repeat, half-drops included. Cloth that doesn't
   repeat gets no size.
5. The tile looks like the cloth, and I can't see where two tiles join.
6. A bad scan or scale gives my catalog program an error, and never crashes it.
