# fabric

This library measures the repeat of a printed cloth from a scan of a swatch, so that a merchant can
quote lengths in whole repeats. It also cuts one seamless tile of the print, from which a catalog can
show any amount of the cloth.

It's written in Stet, and a Go program calls it through the package in [go/](go/). You give it a picture
and its scale. It reads no files and keeps no state. It has only been tried on drawn cloth, so read the
[limits](#limits) before you quote from it.

## Measure a swatch
You need Stet, Go 1.22 or later, and a C compiler for cgo. Run these from the project's top folder.
They build the library, and then run `swatch`, its small caller, on a built-in scan that's tilted and
noisy.

    stet build fabric.stet --lib c -o go/lib
    cd go
    go run ./cmd/swatch -dpi 300 -sample -tile /tmp/tile.png -preview /tmp/preview.png

The first time, that takes about half a minute on four cores. It saves the tile and a preview, and
prints this:

    layout: half-drop
    across: 48.0 mm, a step of (567,378) pixels
    along:  64.0 mm, a step of (0,756) pixels

So this print comes round again every 64 mm down the cloth, and a length of ten repeats is 640 mm.

To build a library that you'll ship, use `stet release` in place of `stet build`. That proves the claims
and runs the library's tests first, which takes about seven minutes the first time.

For your own cloth, give a PNG or JPEG file in place of `-sample`, after the other options, and give its
scale with `-dpi`. Lay the swatch flat, with its length running down the scan and within about 5° of
straight. Crop the scan to the cloth, or [say that it's uncropped](#measure-an-uncropped-scan).

## Read the answer
- **Along** is down the scan, which is the cloth's length. You quote lengths by its size.
- **Across** is from side to side, and its size is the width of one column of repeats.
- A **step** is the move from one repeat to the next, in whole pixels to the right and down. Above,
  the next column starts 567 pixels to the right and 378 lower.
- The **layout** says how the repeats are arranged.
  - In a **straight** repeat, they line up both ways.
  - In a **half-drop**, each column is half a repeat lower than the last. In any other **drop**, it's
    lower by some other amount, such as a third.
  - In a **brick**, each row is shifted sideways, and no step goes straight along the cloth.
  - **Stripes** never change in one direction, so they have only one size.
  - The layout is **unknown** if the scan doesn't show enough to tell.
- The **tile** is a picture of one repeat, and a **preview** is that tile laid side by side.
- The **mismatch** is the share of the print's contrast that differs between repeats. A step **fits** if
  that's within the **tolerance**, which is 0.1 unless you set it with `-tolerance`. The smallest repeat
  that fits is the one that's reported.

A direction gets a size only if the scan shows two repeats in it. The library doesn't say why a size is
missing, so the small caller gives both causes. Repeats may differ because of a label or a stain, which
a [box](#measure-an-uncropped-scan) leaves out.

    along:  not measured: the scan shows under two repeats, or they differ too much

If the answer has a [doubt](#when-theres-a-doubt), a fourth line gives its sizes across and along,
with `-` for one that's absent.

    doubt:  14.0 x 20.0 mm, half-drop, at a tolerance of 0.2

## Measure an uncropped scan
With `-uncropped`, the library finds the swatch on the scanner's bed. It leaves out the lid, about
2.5 mm inside each edge, and any selvedge, which is the plain band down a cloth's side. Each
`-skip LEFT,TOP,WIDTH,HEIGHT` leaves out a box of the scan's pixels, such as a label, a stain or a
border print. They work alone or together, and the rest is the **kept cloth**. Here the sample lies on
a dark lid.

    go run ./cmd/swatch -dpi 300 -sample -uncropped -skip 1500,900,700,400

With either option, the last line gives the smallest upright rectangle around the kept cloth, and its
top left pixel. It says `none` if nothing is kept, which isn't an error.

    layout: half-drop
    across: 48.0 mm, a step of (567,378) pixels
    along:  64.0 mm, a step of (0,756) pixels
    cloth:  132.6 x 215.9 mm, at (456,480)

Boxes may overlap or run off the scan, but a width or height under 1 is an error. What a box hides in
one repeat is filled in from the others.

## Show every cloth at one scale
With `-page N`, the tile, its preview and the steps are at N dots per inch, whatever the scan's scale
was. It works alone or with the other options.

    go run ./cmd/swatch -dpi 254 -sample -page 50.8 -tile /tmp/tile.png -preview /tmp/preview.png

That saves a tile of 96 by 128 pixels, and a preview of 420 by 594, which covers as much cloth as the
whole scan.

    layout: half-drop
    across: 48.0 mm, a step of (96,64) pixels
    along:  64.0 mm, a step of (0,128) pixels

- Each of the page's pixels shows the average color of the cloth that it covers, so a fine line fades.
- The cloth is still measured on the scan, so the millimeters, layout, tilt, mismatch and doubt don't
  change. Boxes and the rectangle stay in the scan's pixels.
- The page scale may be from 1 up to the scan's, or 0 for none. Any other is an error.

## Call it from Go
After that build, add the package with `go mod edit -require fabric@v0.0.0 -replace fabric=PATH/go`,
and import `"fabric"`. Here `scan` is any `image.Image`, at 300 dots per inch.

```go
repeat, err := fabric.Find(scan, 300, fabric.UsualTolerance)
if err != nil {
	return err
}
if repeat.Along == nil {
	return errors.New("this scan shows no repeat along the cloth")
}
fmt.Printf("%s, repeating every %.1f mm\n", repeat.Layout, repeat.Along.Millimeters)
if repeat.Doubt != nil {
	fmt.Println("look at the swatch, which may have a smaller repeat")
}
preview, err := repeat.Tile.Preview(1200, 800)
```

For an uncropped scan, boxes or a page scale, call `FindWith`. A `Rectangle` is counted from the scan's
top left pixel. `Cloth` is nil if nothing was kept, or if the call was neither uncropped nor had a box.

```go
label := fabric.Rectangle{Left: 1500, Top: 900, Width: 700, Height: 400}
options := fabric.Options{Uncropped: true, Skip: []fabric.Rectangle{label}, PageDotsPerInch: 96}
repeat, err := fabric.FindWith(scan, 300, fabric.UsualTolerance, options)
if err == nil && repeat.Cloth != nil {
	fmt.Printf("measured %+v\n", *repeat.Cloth)
}
```

- `Across` and `Along` each have a size in millimeters and a step in whole pixels. Each is nil unless
  the scan shows two repeats in that direction.
- Plain stripes are measured across themselves only, even if they waver. Stripes that are printed wavy
  also get the length of their wave.
- `Tile` is a picture and its drop or shift, which you can store. It's nil if no repeat was found.

## Choose a tolerance
Raise the tolerance for hand-blocked or worn cloth, or for a pale print that gets no size. Lower it to
tell apart motifs that differ in a small detail.

A motif on a regular ground, such as flowers on stripes or on small dots, gets the ground's repeat if
that fits within the tolerance in every direction, and otherwise the whole print's. So at the usual
tolerance, a shift by one of the ground's steps may change a tenth of the print's contrast. As for any
repeat, longer shifts are allowed 1.5 times that. For a red spot on navy and cream stripes, the answer
changes when the spot covers about 5% of the cloth.

Where the stripes don't fit, rows of spots on them get the whole print's repeat, unless the spots run
together. They do if every shift along their rows fits, and changes under about a quarter as much as
a shift by one of the stripes. They're then measured as stripes, at the spacing of their rows.

## When there's a doubt
A scan can't settle whether the cloth lay wavy or its motifs really alternate, so the smallest repeat
within the tolerance is always the one that's reported. It has a doubt exactly when the same scan, at
twice the tolerance, would get a size under three quarters of the reported one, in a direction that
both answers measure. An answer with no size has none, and nor has any at a tolerance of 0.5 or more.

**Look at the swatch. If its motifs really alternate, keep the reported size. Otherwise take the
smaller.**

`Doubt` holds what the looser tolerance gives: `Layout`, `Mismatch`, `AcrossMillimeters` and
`AlongMillimeters`. Each size is nil if it wouldn't be measured. For that repeat's tile and steps, call
again with twice the tolerance and the same options.

## Limits
Those that most affect a quote come first. No real scan has been tried, so there may be others.

### You may get a wrong size with no warning
- **If the true repeat doesn't fit, you may get a multiple of it.** That happens when the cloth lay
  wavy or the scan is coarse. It has a doubt only if twice the tolerance gives a clearly smaller size.
  Dots of 14 by 20 mm that swayed 2 mm to each side got 28 by 80, with no doubt.
- **A dropped print that's scanned under two repeats long** gets no length. It may also lose its drop
  or its size across, or get twice its width. A shallow drop is then taken for a tilt, and may be a
  few percent too wide. So scan a longer piece.
- **A scan can't always tell a drop from a brick** that lay a few degrees the other way, or whose weft
  slopes. It's taken for dropped columns whenever it could be one of the two kinds below, and if
  several, for the one with the shortest repeat. So a brick that could be one is measured as that.
  - The first is a straight repeat, or a drop of a half, a third or a quarter, that lies within 5° of
    straight, whose weft slopes by up to 3%, and that's up to ten times as long as a column is wide.
  - The second is a drop of a fifth, a sixth, a seventh or an eighth, or several of one, on square cloth
    within 3° of straight.

  Any other drop or brick may be read as another layout, with other sizes. So lay it as straight as
  you can, and distrust any size whose `TiltDegrees` is more than the swatch had. That check can miss,
  as when a sixth-drop that lay 5° off was read as a brick at 4.5°. The small caller doesn't print the
  tilt.
- **Slanted stripes have to lie exactly straight,** since a tilt goes into their sizes unreported.
- **A label, a stain or a rim of lid that isn't left out** often leaves a scan with no size, and now
  and then gives it a multiple of the true one. So may a selvedge that's mistaken for cloth. A label
  isn't found for you, even on the lid, and a blot of over 1 mm may be kept. Give each a box.
- **A coarse weave may be taken for print.** There's no least size, so plain cloth whose threads are
  more than about half a millimeter apart may get the weave's size, a millimeter or two. Small dots on
  strong threads about 1.2 mm apart may get a multiple of their size, such as twice their width.
- A motif that nearly fills its stripes is a band. If it's on every second stripe, a shift by one
  stripe can be within the tolerance, and it then gets one stripe across and its own length along.
- Soft bands may be measured a few percent off if the stripes waver or the bands are very faint, and
  at twice their length if the stripes waver. A very pale print may be a few percent off too.
- A steep herringbone whose lines are about a millimeter apart may get a wrong size or none, and a
  chevron that's as fine may get a far larger one. Stripes that fade in turn, and large soft spots
  that run together, may also get a wrong size or none.
- Spots on stripes that are only 2 or 3 mm apart have, very seldom, got a multiple of their length.
- An extreme tolerance may give a multiple. That's so under about 0.01 for a fine print, and from
  about 0.8 for others. From about 0.4 a multiple may have no doubt, since twice that can be too loose
  to tell one step from the next.

### You may get no size
- A size needs a row or a column of the scan that keeps twice as many pixels. A motif on a ground may
  get none in a direction that shows it only just twice.
- A wave that's shown twice is taken for how the swatch lay, and gives no length, if it strays to each
  side by under about 0.6 mm and by under 1% of its own length.
- If boxes hide some part of the print in every repeat, there's no size and no tile. If they leave
  only strips that are narrower than the repeat, there may be no size though a row keeps enough
  pixels, and now and then a wrong one.
- Saying that a cropped scan is uncropped can lose a size, since its bare margins may be given up.

### An uncropped scan may keep too much or too little
- There has to be one swatch, which is roughly a rectangle. It may be tilted, have pinked (zigzag)
  edges, run off the scan, and have a plain selvedge of up to 20 mm on its left or right.
- The lid has to be one plain color. It may have noise, uneven light and specks of dust under 1 mm.
- **A scan can't always tell bare ground from lid or selvedge.** The cloth is then taken to end at its
  outermost motifs, less the 2.5 mm. That's so if the ground is near the lid's color, and may be so
  where the swatch runs off the scan, or has a bare margin that's unlike the print's other gaps.
- For the same reason, a selvedge that looks like one of the print's own gaps or stripes, to within a
  few millimeters, is kept. So may a narrow one be if it's pinked, or a rim of lid a millimeter or two
  wide whose color is in the print. A box leaves those out.
- On a ground of the lid's color, motifs of up to about 1.5 mm are taken for dust.

### The tile and the steps may be a little off
- A reported step may mismatch by up to 1.5 times the tolerance, if the steps that add up to it fit.
- A third-drop that's six times as wide as it's long, or wider, is called a half-drop and gets a
  half-drop's steps. Its sizes are right.
- A tile is a whole number of pixels, and at least one each way. So at a page scale, a repeat of only
  a few is shown noticeably larger or smaller than it is. A drop or a shift may round to none, and a
  drop to a half, while the layout stays as it was measured.

## How long a call takes
On four cores, an A4 scan takes about 0.4 s at 300 dpi and 0.9 s at 600. Boxes or an uncropped scan make
that about 1.5 times as long, or nearly three at 72 dpi. A page scale adds little.

Looking for a doubt is a second search, which usually adds a tenth and seldom more than half. On a
scan of only a few hundred pixels each way it may add more than the rest takes, up to about 0.1 s.

## How it works
A call starts in fabric.stet, and goes through these stages. The top of src/mismatch.stet explains the
words that the search uses.

| Stage | Where, in src/ |
|-|-|
| Leave out the boxes, and find the lid and any selvedge | keeping, swatch, cells, shapes, margins, dust, lid, selvedge |
| Blur out the threads, even the light, and score every shifted copy of the scan | smoothing, lighting, fft, correlation, mismatch |
| Check the shifts that compare only a sliver of the kept cloth | pairing, thin_steps, fitting |
| Recognize stripes, and decide whether they're straight, wavering, wavy or printed on | search, striped, stripes, wavering |
| Find the steps that fit, and choose the two shortest | fitting, multiples, lattice |
| If a ground doesn't fit, lift the motif off it and find the steps that carry it | search, motif |
| Follow rows of close spots from one spot to the next | rows |
| Place the steps of stripes that are crossed by soft bands | bands |
| Choose the step that follows the cloth's threads | grain |
| Straighten the steps into a grid of whole pixels, check them, and measure the grid | frame, search, measuring |
| Fit the tile to the kept cloth, so that it has no holes | placement, filling |
| Search again at twice the tolerance, for a doubt | doubting |
| Average the repeats, blending them where they run off the kept cloth | averaging, clearance |
| Put the tile's edges where the print is calmest, and lay it out | cutting, tile |
| Shrink the tile to the page's scale | paging, shrinking |

## What's proved and what's tested
**It isn't proved that a size is the cloth's true repeat.** Finding the repeat, its layout and the
smallest size is only tested, and so is giving a size whenever the scan shows two repeats. The proofs
say that an answer agrees with itself, with the scan's size and with your options.

These are proved of the Stet library, for every call that returns.

**Sizes and previews**
- A preview starts with the tile's own pixels, and repeats exactly at the tile's two steps. Those are
  the steps that are reported.
- The millimeters are within 0.51 pixels of the step's size, at the page scale or else the scan's. A
  size under a pixel gets a step of one. That covers scales up to a billion dots per inch, and steps up
  to four billion pixels.
- Each size, even in a doubt, fits into the scan twice, counted in the scan's whole pixels.
- A straight, half-drop, drop or brick layout comes with both sizes, and agrees with their steps.
  Stripes and an unknown layout never come with both.
- The reported mismatch is between 0 and the tolerance. That it's the scan's real mismatch is only
  tested.
- Given the steps that fit, the code that chooses takes the shortest, and then the shortest in another
  direction. Which steps it's given, and what's made of its choice, are only tested. Stripes are chosen
  another way, which is only tested.
- A call is refused just when its size, scale, tolerance, page scale or a box is invalid.

**Doubts**
- An answer has a doubt exactly when the same call, at twice the tolerance, gives a size under three
  quarters of its own, in a direction that both measure. The doubt's sizes, layout and mismatch are
  that call's. That a doubt leaves the reported sizes and tile alone is only tested.
- There's no doubt without a size, or at a tolerance of 0.5 or more.

**Boxes and uncropped scans**
- Two scans that differ only inside the boxes get the same answer, with the same doubt, rectangle and
  tile.
- No pixel in a box is kept, and unless the scan is uncropped, every other one is. Telling the cloth
  from the lid and the selvedge is only tested.
- Each size across, even in a doubt, fits twice into the kept pixels of some row, and each size along
  into those of some column. Those pixels needn't be side by side.
- If there's a rectangle, it's the smallest around the kept pixels. That there is one whenever any are
  kept is only tested. So is that the tile has no holes, and shows nothing that was left out.

**A page scale**
- It changes only the tile and the steps, and never whether there's a tile. At the scan's own scale it
  changes nothing.
- A straight repeat stays straight, and a half-drop stays a half to the nearest pixel. A drop gains no
  shift, and a brick no drop.
- Only tested are the page's colors, the size of any other drop or shift, and the tile's size in a
  direction that isn't measured.

These are checked on every call:
- Each step that the scan shows twice fits at 1.5 times the tolerance, by the search's own scores and
  before it's rounded. That covers the reported steps, the two shortest that they add up to and, except
  on stripes, the average of their multiples. If one doesn't fit, the search is tried again more
  strictly, or nothing is reported.
- Indexes and arithmetic. A failed check reaches Go as an error.

The rest is only tested, as is all the Go code. The tests use drawn cloth with known repeats, with
tilt, threads, noise, waves and uneven light. No real scan has been tried.

| What's tested | Where |
|-|-|
| The reported steps fit, worked out afresh from the pixels. The repeat is the one that a plain search of all shifts finds, if its finest ground fits, and otherwise no larger than the whole print's. These scans are small and flawless | tests/smallest.tests |
| A flawed scan's tile looks like its cloth, shows no seam, and is cut on bare ground | tests/tiles.tests |
| Plaids, and stripes crossed by sharp, soft or faint bands, get their true sizes | tests/plaids.tests |
| Spots on stripes, from overlapping to apart, get the whole print's repeat, their rows' or the stripes' | tests/spots.tests |
| Straight repeats and drops keep their sizes at the tilts and slopes that the limits give | tests/drops.tests, src/frame.tests |
| Chevrons and herringbones get the width of their zigzag, and dots with a patch at the edge get their own size or none | tests/chance.tests |
| A pale print gets its true size when the light changes steadily across the scan | tests/light.tests |
| Wavy dots, alternating rows and a spot on stripes get the right doubt and keep their own answer. Drawn scans get the doubt that a second call gives | tests/doubts.tests, go/cmd/swatch |
| Labels, bands and corners in boxes are left out, and a check that's cut by bands gets its true sizes or none | tests/boxes.tests |
| Swatches on several lids, and lengths laid over the bed, with tilt, teeth, shadow, dust and selvedges, get their true sizes and rectangles, and no lid in the tile | tests/uncropped.tests, tests/selvedges.tests, tests/beds.tests |
| At a page scale, each pixel is the average of the cloth that it covers, by a slow sampling of it. The tile keeps its color and proportions, and a rounded drop shows no join | src/shrinking.tests, tests/pages.tests, go/cmd/swatch |
| The size found is the true repeat, a motif on a ground gets one of its two right answers, plain stripes get no length, and odd scans get an answer | fabric.tests, go/ |

To check all of that, run `stet prove --thorough` and then `stet test --thorough --scripts`, which take
about ten minutes. The proofs that compare two calls are in proofs/. The tests share the helpers in
src/cloth.tests, tests/answers.tests, tests/dots.tests and tests/swatches.tests.

[NOTES.md](NOTES.md) has the rules that must always hold, and the smaller ones.
