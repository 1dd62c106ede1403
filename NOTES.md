# Notes

## Open questions about the spec
None.

## Rules that must always hold
1. A preview repeats exactly at the whole-pixel steps that I was given.
2. I get no measurement for a direction in which the scan shows fewer than two repeats.
3. When several repeats fit within tolerance, I get the smallest. One size from a ground with the
   other from its motif isn't a repeat, unless the motif nearly fills its stripes. It's then a band,
   and may get one stripe across and its own length along.
4. The size that I quote from is the print's real repeat, half-drops included. Cloth that doesn't
   repeat gets no size. If the real repeat is outside the tolerance, I may get a multiple of it, with
   a doubt as in rule 10.
5. The tile looks like the cloth, and I can't see where two tiles join.
6. A bad scan or scale gives my catalog program an error, and never crashes it.
7. Plain stripes get no size in the direction that they run.
8. A motif on a regular ground gets the whole print's repeat or the ground's, and never a third size
   or a mix of the two. But a motif that nearly fills its stripes is a band, and may get one stripe
   across and its own length along. Spots that run together are in rule 18.
9. The millimeters that I quote from are those of the reported step, at the scale that I gave. That's
   the page scale if I gave one. A size under one pixel gets a step of one.
10. If twice my tolerance would give me a clearly smaller size, I'm told so by a doubt, and otherwise
    I'm not. That's a size under three quarters of mine, in a direction that both answers measure.
11. A doubt never changes the sizes, the tile or the preview that I get.
12. A doubt gives no size for a direction in which the scan shows fewer than two of its repeats.
13. What's inside a box never affects the answer. Whatever I paint there, I get the same sizes, doubt,
    rectangle and tile.
14. No lid or selvedge that was left out ever shows in the tile.
15. I get no size, even in a doubt, for a direction in which the kept cloth shows fewer than two
    repeats.
16. The page scale never changes the millimeters that I quote from, or whether I get a doubt.
17. Without a page scale, every answer is as it was before there was one, and no slower. My catalog
    program keeps working unchanged.
18. Spots on stripes never get a size that the cloth doesn't have, however close together they lie.
    Where they run together, they may be stripes at the spacing of their rows.
19. A small tilt, or a slight slope in the weft, doesn't change the sizes that I quote from, within
    the limits that README.md gives.
20. An uncropped scan never keeps the selvedge in place of the print.

## Other rules
- A call that neither is uncropped nor has a box gets no rectangle, even with a page scale.
- A selvedge that looks just like one of the print's own gaps or stripes is kept.
- With a page scale, the tile, its previews and the steps are in the page's pixels, each of which shows
  the average color of the cloth that it covers. All else is measured on the scan, in its pixels.
- A page scale of 0 means none. Any other that's under 1, above the scan's scale or not a number is an
  error, even if the scan has no repeat.
- A page's tile holds exactly one repeat, so it's stretched or slanted to the nearest whole pixels. Its
  drop or shift stays under its own size, and a square tile of stripes stays square.
- The small caller's preview covers as much cloth as the whole scan, to the nearest of the page's
  pixels and at least one each way.
- With boxes, or on an uncropped scan, every rule here is about the kept cloth. The edges of the
  swatch and of a box are no part of the print.
- A mismatch is the share of the print's contrast that differs between the scan and a shifted copy,
  from 0 (the same) to about 1 (unrelated). The usual tolerance is 0.1. So if alternate motifs differ
  only in a small detail, the smaller repeat is reported until the tolerance is lowered.
- A half-drop's repeat across is the width of one column. In a scan that's shorter than one repeat,
  it may be the width of two.
- A tilted scan's tile is straightened, and its whole-pixel steps are those of the straightened cloth.
- A lone step within 10° of a side is taken for a tilt, so a shallow drop in a scan that's too short
  for a second step can be measured a few percent too wide. Any other lone step gets no measurement.
- Two repeats are counted in the scan's whole pixels: some row has to keep twice the rounded size
  across, and some column twice the size along. Those pixels needn't be side by side.
- A step fits if its own mismatch is within the tolerance, and its multiples average at most 1.5
  times that. The tolerance is above 0 and below 1, and the scale is at least 1 dot per inch.
- A reported step may be outside the tolerance, if the steps that add up to it fit. One that the scan
  shows twice fits at 1.5 times the tolerance, and so do the repeat's two shortest steps. If the
  smallest repeat's don't, a larger repeat is reported, or none.
- A chevron or a herringbone repeats at its whole zigzag, though a shift by a line or two nearly fits.
- Light that changes steadily across the scan, by up to 40 levels from the middle to a corner, is
  neither a difference nor part of the print's contrast.
- A print is described in dropped columns whenever a step goes straight along the cloth, so a
  half-brick or a checkerboard is a half-drop. Otherwise it's a brick, and its repeat along is the
  height of one row.
- A drop or shift that's within 3% of square counts as none, and a drop that near a half as a half.
  So a third-drop that's six times as wide as it's long, or wider, is called a half-drop.
- Stripes within 10° of a side are measured only across themselves, and their tile is square if the
  scan has room. Stripes that are more slanted are measured both ways.
- Stripes that waver so much that they no longer fit along themselves keep their size. Within 10° of
  a side their layout is then unknown, and their tile is as long as the scan.
- A slight wave is how the swatch lay, and gives no length, even if the scan shows it twice.
- Plain cloth with a coarse weave may get the weave's size. There's no least size.
- Detail that's within the tolerance doesn't count, so faint dots on bold stripes are just stripes.
- Stripes of two kinds that nearly repeat at a single stripe are judged as a ground by that stripe. So
  a motif on them may get the whole print's repeat though it's within the tolerance.
- If a ground doesn't fit, a direction in which the scan doesn't show the motif twice gets no size. If
  it shows the motif twice in neither, dots or checks keep their own size in a direction that fits.
- A motif on a ground may get no size in a direction that shows it only just twice.
- Spots on stripes that are nearly evenly spaced along their rows may count as evenly spaced, if that's
  within the tolerance.
- Bands across stripes are a motif on them, however soft they are.
- If no step was found in a direction, the tile holds all that the scan shows there, or the longest
  stretch that the kept cloth fills. Those two ends aren't blended, so a longer preview shows where
  they meet.
- A tile has no holes. If some part of the repeat is left out everywhere, there's no size and no tile.
- A half-drop that the scan doesn't show twice in length may still get a whole tile, but it gets no
  measurement along, and its layout is unknown.
- Detail finer than about half a millimeter or three pixels may be taken for weave and ignored, as is
  a contrast of only a level or two. That size grows in proportion for a scan larger than A4, or of
  over a million pixels at a low scale.
- The small caller prints a doubt as a fourth line, and still succeeds. It saves the reported tile.
- A selvedge may be on both sides. A plain band that's wider than 20 mm and the print's widest gap of
  its color together is cloth.
- Where a swatch runs off the scan, nothing is given up, unless a line there could be its edge or its
  shadow. Nothing is given up beside a box.
- A tile of stripes is shorter than it's wide if the kept cloth can't fill a square.
- In Go, a rectangle is counted from the scan's top left pixel, wherever its bounds start.
- A very small scan may take a tenth of a second longer for its doubt. With boxes or uncropped, an A4
  scan may take three times as long as without.
- Pixels are square. Colors are read as 8-bit, and a transparent pixel as black.
