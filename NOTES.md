# Notes

## Open questions about the spec
None.

## Rules that must always hold
1. A preview repeats exactly at the whole-pixel steps that I was given.
2. I get no size, even in a doubt, for a direction in which the scan, or the cloth that's kept of it,
   shows fewer than two of that size's repeats.
3. When several repeats fit within tolerance, I get the smallest. A motif on a regular ground gets the
   whole print's repeat or the ground's, and never a third size or a mix of the two. That goes for
   spots on stripes too, however close together they lie. There are two exceptions:
   - A motif that nearly fills its stripes is a band, and may get one stripe across and its own length
     along.
   - Spots that run together may be stripes at the spacing of their rows.
4. The size that I quote from is the print's real repeat, half-drops included. Cloth that doesn't
   repeat gets no size, and nor do plain stripes in the direction that they run. If the real repeat is
   outside the tolerance, I may get a multiple of it, with a doubt as in rule 7.
5. A small tilt, or a slight slope in the weft, doesn't change the sizes that I quote from, within
   the limits that README.md gives.
6. The millimeters that I quote from are those of the reported step, at the scale that I gave. That's
   the page scale if I gave one. A size under one pixel gets a step of one. The page scale never
   changes those millimeters, or whether I get a doubt.
7. If twice my tolerance would give me a clearly smaller size, I'm told so by a doubt, and otherwise
   I'm not. That's a size under three quarters of mine, in a direction that both answers measure. A
   doubt never changes the sizes, the tile or the preview that I get.
8. The tile looks like the cloth, and I can't see where two tiles join.
9. What's inside a box never affects the answer. Whatever I paint there, I get the same sizes, doubt,
   rectangle and tile.
10. An uncropped scan never keeps the selvedge in place of the print, and no lid or selvedge that was
    left out ever shows in the tile.
11. A bad scan or scale gives my catalog program an error, and never crashes it.

## Other rules
These are the ones that neither SPEC.md nor README.md gives.

### What fits
- A mismatch runs from 0 (the same) to about 1 (unrelated).
- A step fits if its own mismatch is within the tolerance, and its multiples average at most 1.5
  times that. The tolerance is above 0 and below 1, and the scale is at least 1 dot per inch.
- Detail that's within the tolerance doesn't count, so faint dots on bold stripes are just stripes.
- Detail finer than about half a millimeter or three pixels may be taken for weave and ignored, as is
  a contrast of only a level or two. That size grows in proportion for a scan larger than A4, or of
  over a million pixels at a low scale.
- Light that changes steadily across the scan, by up to 40 levels from the middle to a corner, is
  neither a difference nor part of the print's contrast.
- Pixels are square. Colors are read as 8-bit, and a transparent pixel as black.

### Layouts
- A print is described in dropped columns whenever a step goes straight along the cloth, so a
  half-brick or a checkerboard is a half-drop. Otherwise it's a brick, and its repeat along is the
  height of one row.
- A drop or shift that's within 3% of square counts as none, and a drop that near a half as a half.
- A lone step within 10° of a side is taken for a tilt. Any other lone step gets no measurement.
- A half-drop that the scan doesn't show twice in length may still get a whole tile, but its layout is
  unknown.

### Stripes, and motifs on a ground
- Stripes within 10° of a side are measured only across themselves. Stripes that are more slanted are
  measured both ways.
- Stripes that waver so much that they no longer fit along themselves keep their size. Within 10° of
  a side their layout is then unknown, and their tile is as long as the scan.
- Bands across stripes are a motif on them, however soft they are.
- Stripes of two kinds that nearly repeat at a single stripe are judged as a ground by that stripe. So
  a motif on them may get the whole print's repeat though it's within the tolerance.
- Spots on stripes that are nearly evenly spaced along their rows may count as evenly spaced, if that's
  within the tolerance.
- If a ground doesn't fit, a direction in which the scan doesn't show the motif twice gets no size. If
  it shows the motif twice in neither, dots or checks keep their own size in a direction that fits.

### Tiles
- A tilted scan's tile is straightened, and its whole-pixel steps are those of the straightened cloth.
- If no step was found in a direction, the tile holds all that the scan shows there, or the longest
  stretch that the kept cloth fills. Those two ends aren't blended, so a longer preview shows where
  they meet.
- A tile of stripes within 10° of a side is square, or shorter if the kept cloth can't fill a square.
- A page's tile holds exactly one repeat, so it's stretched or slanted to the nearest whole pixels. Its
  drop or shift stays under its own size, and a square tile of stripes stays square.

### The kept cloth
- With boxes, or on an uncropped scan, every rule here is about the kept cloth. The edges of the
  swatch and of a box are no part of the print.
- A selvedge may be on both sides. A plain band that's wider than 20 mm and the print's widest gap of
  its color together is cloth.
- Where a swatch runs off the scan, nothing is given up, unless a line there could be its edge or its
  shadow. Nothing is given up beside a box.
- In Go, a rectangle is counted from the scan's top left pixel even if its bounds start elsewhere.

### The small caller
- It still succeeds if there's a doubt, and it saves the reported tile.
- Its preview's size is rounded to the nearest of the page's pixels, and is at least one each way.
