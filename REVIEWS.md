# Reviews

## 2027-01-09, of 1320bbe
Two bugs were found, both in measuring the scan. None was found in the page scale.

### What was tried
All of it was drawn cloth, given to the Go package or the small caller. No real scan was tried.

- 500 random straight and dropped prints, each also at a random page scale, and 690 A4 scans of 23
  classic prints such as gingham, houndstooth, ogee and ticking, with tilt and noise. All were right.
- The ticket's cases 1, 2, 3 and 6, bad page scales, and scans just under and over two repeats.
- Some hundreds each of motifs on grounds, uncropped beds, selvedges, boxes, very long repeats and
  cloth that doesn't repeat.
- 6,000 tiny scans with odd scales, tolerances and boxes, none of which gave an error. Also 20,000
  boxes, boxes at the ends of Int, nil and endless pictures, huge previews, a PNG that's cut short, and
  16 calls at once. A4 at 1200 dpi took under 5 s.

Unless a case says otherwise, the scan is 800 by 1120 pixels at 101.6 dpi, with no noise, and the
tolerance is 0.1. Each pixel has the color at its middle. The colors are cream (235, 226, 205), navy
(25, 35, 90), gold (230, 160, 20), red (170, 30, 40) and white (250, 250, 250).

### Bug 1: rows of spots on stripes get wrong sizes, often with no doubt
**Input.** Navy stripes on cream, under gold spots that are in the middle of straight cells. Noise
with a seed is Go's `r := rand.New(rand.NewSource(seed))` from math/rand, adding `r.Intn(9) - 4` to all
three levels of each pixel, row by row.

| Print | Navy where | Cell | Spot's radius | True repeat, in mm |
|-|-|-|-|-|
| A | x mod 20 is under 7 | 100 by 20 | 8 | 25.0 by 5.0 |
| B | x mod 28 is under 9 | 112 by 28 | 8 | 28.0 by 7.0 |
| C | y mod 36 is under 12 | 72 by 252 | 20 | 18.0 by 63.0 |
| D | y mod 36 is under 12 | 36 by 216 | 12 | 9.0 by 54.0 |

**Right answer.** The true repeat, straight. Each print repeats exactly, at least four times each way,
and gets just that at a tolerance of 0.05, even with noise. NOTES.md's rules 3, 4 and 8 ask for the
smallest repeat, the real one, and never a third size. A shift along the stripes might be held to fit,
but that would give stripes, and none of these answers.

**What it did.** Only the last row has a doubt, and each mismatch is 0.001 or less.

| Scan | Answer |
|-|-|
| A, seed 5 | **brick, 76.5 by 112.8**, with a tilt of 11.3° |
| A, seed 2 | nothing across, **103.1 along**, with a tilt of 14.0° |
| A, seed 1, as the same cloth in 2480 by 3508 pixels at 300 dpi, turned 1° clockwise about the top left | **drop, 64.2 by 132.4** |
| B, seed 1 | nothing across, **68.3 along** |
| C, seed 5 | **72.0 across**, nothing along |
| D, seed 4 | **45.0 across**, nothing along |
| A, no noise | 25.0 across with a step of (100,1120), nothing along, and a tile of 100 by 1680, which is longer than the scan |
| D, no noise | no size and no tile |
| C, no noise | nothing across, 63.0 along, and a doubt of stripes at 9.0 |

Of these four prints with seeds 1 to 6, only one scan in 24 got the true repeat. So two scans of one
swatch would be quoted differently. Most spots on stripes are measured rightly: 13 of 923 random ones
without noise got neither the ground's repeat nor the whole print's.

### Bug 2: an uncropped scan keeps the selvedge and leaves out the print
**Input.** Uncropped. The cloth runs off the scan's top, bottom and left, as a length laid over the bed
would. Where x is under 360 it has the ticket's dots: navy on cream, of radius 10, in the middle of
cells of 56 by 80, with each column 40 lower than the last. From 360 to 400 is a plain red selvedge,
10 mm wide. The rest is a white lid.

**Right answer.** 14.0 by 20.0, half-drop, with a rectangle of about 350 by 1120 pixels at (0,0).
README.md says that a swatch may run off the scan and have a plain selvedge of up to 20 mm. Its limit
on bare ground only gives up what's outside the outermost motifs. The sizes are right if the selvedge
is painted white, if the cloth ends at y = 1000, or if a box covers the selvedge and the lid.

**What it did.** It kept only the middle of the selvedge, and gave no size and no tile:

    layout: unknown
    across: not measured, as the scan doesn't show two repeats
    along:  not measured, as the scan doesn't show two repeats
    cloth:  5.0 x 280.0 mm, at (370,0)

It does the same mirrored, with noise, with a white selvedge on a lid of (20, 20, 20), and on A4 at
300 dpi with a tilt of 0°, 0.2° or 0.5°. At 2° it kept nothing, and at 1° it was right. It fails with
the cloth's edge at x = 480 and is right at 520. With dots of radius 4 it still fails at 700.

### For the owner to decide
README.md or NOTES.md names each of these gaps. Each was seen, and could mislead a quote or a page.

- **Wavy cloth can get a multiple with no doubt.** The ticket's dots, swaying 2 mm to each side every
  80 mm, got 28.0 by 80.0, straight, and not 14.0 by 20.0. At 1 and 1.5 mm there was a doubt.
- **A half-drop that's longer than the scan gets twice its width, or no size.** One of 30 by 320 mm
  got 60.0 across, with no doubt. One of 60 by 320 got nothing, though the scan shows three columns.
- **A shallow drop that's laid 5° off is read as a brick.** Dots of 24 by 24 mm with a drop of a sixth,
  turned 5° anticlockwise, got 24.3 by 23.7 and a tilt of 4.5°. That's no more tilt than the swatch had,
  so README.md's advice doesn't catch it. Turned 5° clockwise, they were right.
- **A very fine chevron gets a large size.** One of 1.0 by 0.5 mm, on A4 at 150 dpi and tilted 1°, got
  76.9 across, with a doubt of 10.2 by 8.6.
- **Plain cloth can get a size.** A weave with threads 1.25 mm apart got 1.25 by 1.25.
- **A label that has no box loses the size.** One of 50 by 30 mm on the dots gave none. The small caller
  then says that the scan doesn't show two repeats, which points to the wrong cure.
- **Saying that a cropped scan is uncropped can lose a size.** Large dots in a half-drop of 95 by 130 mm
  got nothing across, since their bare margins were given up.
- **A small print on a coarse page is drawn out of size or out of layout.** At 12.7 dpi, a repeat of
  3 mm got one pixel, which is 2 mm. At 8.47 dpi, a third-drop of 6 mm got the steps of a half-drop.

## 2027-01-09, of 369f2f0
This looked where the review above didn't. One more bug was found, in how a repeat is described. The
code hasn't changed, so the two above are still open.

### What was tried
Again all of it was drawn cloth, given to the Go package or the small caller.

- 400 stripes of several colors, 300 florals saved as JPEG, 700 windowpanes, and 300 prints that repeat
  only one way. All were right. So were 479 of 480 tartans, basket weaves, cross-stitches, dashes and
  other prints of many parts. The odd one was a half-drop of 2 by 97 mm, which got a brick as below.
- 249 previews, compared with the cloth that was drawn, with tilt, boxes and page scales. All were close.
- 820 uncropped beds, with the swatch in a corner, the lid's color in the print, a crease, a bow, dim
  sides, or a boxed label over its edge. Only three pale prints got no size, as README.md warns.
- Cloth that's out of square, sateens and narrow drops, coarse weaves, and tolerances of 0.02 to 0.3.
- Gray, 16-bit, CMYK, paletted and dithered pictures, a part of a JPEG, a link, a pipe and a full disk.
  Prints of 1 mm on A4 and strips of 40,000 pixels took under 2 s, and memory leveled off over 400 calls.

The scan, the tolerance and the colors are as above. Dots are navy on cream, in the middle of their
cells, and a turn is clockwise about the top left.

### Bug 3: a tall half-drop that's slightly out of square is quoted at half its length
**Input.** Dots in dropped columns, on cloth whose weft slopes. With a slope of s, the point (x, y) has
the print's color at (x, y - s * x). So the columns still run straight down the cloth, and repeat
exactly at the cell's height. A slope of 2% is about 1°.

**Right answer.** The same as with no slope, where each of these is right. NOTES.md says that a drop
within 3% of square counts as none or a half, and that a print is described in dropped columns whenever
a step goes straight along the cloth. Its rule 4 asks for the real repeat, half-drops included.

**What it did.** None of these has a doubt, and each mismatch is 0.002 or less.

| Cell | Drop | Radius | Slope | Turn | Right, in mm | Answer |
|-|-|-|-|-|-|-|
| 40 by 400 | 200 | 16 | 1.5% | 0° | half-drop, 10.0 by 100.0 | **brick, 20.0 by 50.0** |
| 60 by 400 | 200 | 24 | 2% | 2° | half-drop, 15.0 by 100.0 | **brick, 30.0 by 50.0** |
| 40 by 396 | 132 | 16 | 1% | 0° | drop, 10.0 by 99.0 | **brick, 30.0 by 33.0** |
| 80 by 480 | 120 | 32 | -2.5% | 0° | drop, 20.0 by 120.0 | **brick, 80.0 by 30.0** |
| 80 by 800 | 400 | 32 | 1.5% | 0° | 20.0 across, nothing along | **brick, 40.0 by 100.0** |
| 40 by 400 | 0 | 16 | -2.5% | 2° | straight, 10.0 by 100.0 | **2.5 across**, nothing along |
| 240 by 80 | 40 | 32 | 1.5% | 0° | half-drop, 60.0 by 20.0 | **drop**, with the right sizes |

The fifth gets a length though the scan shows its 200 mm only 1.4 times, against rule 2. No tilt is
more than 1.2° from the turn, so README.md's advice on tilt wouldn't catch them. The first, at a slope
of 2%, does the same on A4 with noise at 150, 300 and 600 dpi, and at a tolerance of 0.05.

Wrong sizes were seen only where a repeat is at least six times as long as its column is wide. The
ticket's dots were right at every slope that was tried, up to 2.5%.

### For the owner to decide
- **Narrow drops go wrong at ordinary tilts, and the small caller hides the sign of it.** README.md
  warns of a drop of a sixth or so at a steep tilt, and says to doubt a size that comes with too much
  tilt. But the small caller never prints the tilt. Dots of radius 24 in cells of 80 by 320, with a drop
  of a fifth and turned 3°, got 25.6 by 62.5, straight, and not 20.0 by 80.0. Dots of radius 16 in cells
  of 40 by 480, with a drop of an eighth and not turned at all, got 66.6 by 18.0, and not 10.0 by 120.0.
  Their tilts were 43° and -34°.
- **Slanted stripes take the swatch's tilt into their sizes, and report a tilt of 0.** Stripes 20 mm
  apart and 20° from upright are 58.5 along. Laid 3° to one side or the other, they got 51.2 and 68.4.
  The print alone can't show the grain, but nothing warns that these have to lie exactly straight.
- **Small dots on a coarse weave can get twice their width.** Dots 2 mm wide in a half-drop of 20 by
  20 mm, on strong threads 1.2 mm apart, got 40.1 by 19.9, straight, with no doubt.
- **README.md's first command failed once, and built no library.** On four cores, `stet release` stopped
  after seven minutes, since the test at tests/beds.tests:115 ran past its limit of 30 s. That test
  passed alone, in about 30 s, and a second release passed. So the gate may fail on a slow machine.
