package fabric

import (
	"bytes"
	"errors"
	"image"
	"image/color"
	"image/draw"
	"math"
	"math/rand"
	"reflect"
	"sync"
	"testing"

	"fabric/internal/sample"
)

var halfDrop = sample.Swatch{
	Width: 90, Height: 110, RepeatWidth: 24.3, RepeatHeight: 31.7, Drop: 0.5,
	DotsPerInch: 200, TiltDegrees: 2, Flaws: 1,
}

func find(t *testing.T, swatch sample.Swatch) Repeat {
	t.Helper()
	repeat, err := Find(swatch.Scan(), swatch.DotsPerInch, UsualTolerance)
	if err != nil {
		t.Fatalf("%+v: %v", swatch, err)
	}
	return repeat
}

// isNear allows a fifth of a millimeter, which is about how wavy the sample cloth is.
func isNear(measurement *Measurement, millimeters float64) bool {
	return measurement != nil && math.Abs(measurement.Millimeters-millimeters) < 0.2
}

func TestFlawedScansAreMeasured(t *testing.T) {
	random := rand.New(rand.NewSource(1))
	between := func(low, high float64) float64 { return low + (high-low)*random.Float64() }
	for seed := range int64(60) {
		swatch := sample.Swatch{
			RepeatWidth: between(8, 30), RepeatHeight: between(8, 30),
			Drop:        []float64{0, 0.5, 1.0 / 3}[seed%3],
			DotsPerInch: between(72, 330), TiltDegrees: between(-5, 5), Flaws: 1, Seed: seed,
		}
		swatch.Width, swatch.Height = swatch.RepeatWidth*between(2.3, 5), swatch.RepeatHeight*between(2.3, 5)
		repeat := find(t, swatch)
		if !isNear(repeat.Across, swatch.RepeatWidth) || !isNear(repeat.Along, swatch.RepeatHeight) ||
			repeat.Layout != []Layout{Straight, HalfDrop, OtherDrop}[seed%3] {
			t.Errorf("%+v: got %v %v %s", swatch, repeat.Across, repeat.Along, repeat.Layout)
		}
	}
}

func TestWavyClothIsNotGivenTwiceItsRepeat(t *testing.T) {
	for seed := range int64(8) {
		swatch := sample.Swatch{
			Width: 75, Height: 75, RepeatWidth: 5.2, RepeatHeight: 5.5, Drop: 0.5,
			DotsPerInch: 200, Flaws: 4.6, Seed: seed,
		}
		if repeat := find(t, swatch); !isNear(repeat.Across, 5.2) || !isNear(repeat.Along, 5.5) {
			t.Errorf("seed %d: got %v %v", seed, repeat.Across, repeat.Along)
		}
	}
}

func TestPreviewRepeatsAtTheReportedSteps(t *testing.T) {
	repeat := find(t, halfDrop)
	preview, err := repeat.Tile.Preview(700, 800)
	if err != nil {
		t.Fatal(err)
	}
	for _, step := range []image.Point{repeat.Across.Step, repeat.Along.Step} {
		for y := range 800 - step.Y {
			for x := range 700 - step.X {
				if preview.RGBAAt(x, y) != preview.RGBAAt(x+step.X, y+step.Y) {
					t.Fatalf("(%d, %d) differs a step of %v away", x, y, step)
				}
			}
		}
	}
}

func TestEachLayoutAndItsTileReachGo(t *testing.T) {
	random := rand.New(rand.NewSource(1))
	for layout, c := range map[Layout]struct{ width, height, drop, shift int }{
		Straight:  {24, 30, 0, 0},
		HalfDrop:  {24, 30, 15, 0},
		OtherDrop: {24, 30, 10, 0},
		Brick:     {38, 30, 0, 14},
		Stripes:   {24, 1, 0, 0},
	} {
		picture := image.NewRGBA(image.Rect(0, 0, c.width, c.height))
		random.Read(picture.Pix)
		scan, err := Tile{Image: picture, Drop: c.drop, Shift: c.shift}.Preview(100, 90)
		if err != nil {
			t.Fatal(err)
		}
		repeat, err := Find(scan, 254, UsualTolerance)
		if err != nil || repeat.Layout != layout || repeat.Tile.Drop != c.drop || repeat.Tile.Shift != c.shift {
			t.Fatalf("%s: got %+v, %v", layout, repeat, err)
		}
		if repeat.Across.Step != image.Pt(c.width, c.drop) || math.Abs(repeat.Across.Millimeters-float64(c.width)/10) > 0.005 {
			t.Errorf("%s: got %+v across", layout, repeat.Across)
		}
		if preview, err := repeat.Tile.Preview(50, 45); err != nil || !isPartOf(preview, scan) {
			t.Errorf("%s: the preview isn't a part of the scan: %v", layout, err)
		}
	}
}

// isPartOf returns whether a picture is found, pixel for pixel, somewhere in a larger one.
func isPartOf(part, whole *image.RGBA) bool {
	cut := image.NewRGBA(part.Rect)
	for y := range whole.Rect.Dy() - part.Rect.Dy() {
		for x := range whole.Rect.Dx() - part.Rect.Dx() {
			draw.Draw(cut, cut.Rect, whole, image.Pt(x, y), draw.Src)
			if bytes.Equal(cut.Pix, part.Pix) {
				return true
			}
		}
	}
	return false
}

// drawDots fills a picture with a half-drop of dots on cream, which repeats every 56 by 80 pixels.
func drawDots(picture draw.Image, ink color.Color) image.Image {
	for row := range picture.Bounds().Dy() {
		for column := range picture.Bounds().Dx() {
			x, y := float64(column)+0.5, float64(row-40*(column/56))+0.5
			if math.Hypot(math.Remainder(x-28, 56), math.Remainder(y-40, 80)) <= 10 {
				picture.Set(column, row, ink)
			} else {
				picture.Set(column, row, color.RGBA{235, 226, 205, 255})
			}
		}
	}
	return picture
}

func TestTransparentIsBlackAndSixteenBitsAreEight(t *testing.T) {
	bounds := image.Rect(0, 0, 800, 1120)
	want, err := Find(drawDots(image.NewRGBA(bounds), color.Black), 101.6, UsualTolerance)
	if err != nil || want.Layout != HalfDrop ||
		math.Abs(want.Across.Millimeters-14) > 0.05 || math.Abs(want.Along.Millimeters-20) > 0.05 {
		t.Fatalf("got %+v, with %v and %v: %v", want, want.Across, want.Along, err)
	}
	for name, scan := range map[string]image.Image{
		"transparent": drawDots(image.NewNRGBA(bounds), color.NRGBA{R: 170, G: 30, B: 40, A: 0}),
		"16-bit":      drawDots(image.NewRGBA64(bounds), color.Black),
	} {
		if got, err := Find(scan, 101.6, UsualTolerance); err != nil || !reflect.DeepEqual(got, want) {
			t.Errorf("%s: got %+v, %v", name, got, err)
		}
	}
}

func TestTiltAndMismatchReachGo(t *testing.T) {
	repeat := find(t, halfDrop)
	if math.Abs(repeat.TiltDegrees-halfDrop.TiltDegrees) > 0.3 || !(0 < repeat.Mismatch && repeat.Mismatch <= UsualTolerance) {
		t.Errorf("got a tilt of %v and a mismatch of %v", repeat.TiltDegrees, repeat.Mismatch)
	}
}

func TestShortScanGetsNoLength(t *testing.T) {
	swatch := halfDrop
	swatch.Height = 1.9 * swatch.RepeatHeight
	if repeat := find(t, swatch); !isNear(repeat.Across, swatch.RepeatWidth) || repeat.Along != nil {
		t.Errorf("got %v %v", repeat.Across, repeat.Along)
	}
	swatch.Width = 1.5 * swatch.RepeatWidth
	if repeat := find(t, swatch); repeat != (Repeat{Layout: Unknown}) {
		t.Errorf("got %+v", repeat)
	}
}

func TestFindRefusesBadInput(t *testing.T) {
	for name, c := range map[string]struct {
		scan           image.Image
		dpi, tolerance float64
		want           error
	}{
		"no scan":      {nil, 300, 0.1, ErrSize},
		"nil pointer":  {(*image.RGBA)(nil), 300, 0.1, ErrSize},
		"empty scan":   {image.NewGray(image.Rect(0, 0, 5, 0)), 300, 0.1, ErrSize},
		"endless scan": {image.White, 300, 0.1, ErrSize},
		"no scale":     {numbered(), 0, 0.1, ErrScale},
		"NaN scale":    {numbered(), math.NaN(), 0.1, ErrScale},
		"no tolerance": {numbered(), 300, 0, ErrTolerance},
	} {
		if _, err := Find(c.scan, c.dpi, c.tolerance); !errors.Is(err, c.want) {
			t.Errorf("%s: got %v", name, err)
		}
	}
}

func TestPageScaleChangesOnlyTheTileAndTheSteps(t *testing.T) {
	got, err := FindWith(halfDrop.Scan(), halfDrop.DotsPerInch, UsualTolerance, Options{PageDotsPerInch: 50.8})
	if err != nil {
		t.Fatal(err)
	}
	if got.Tile.Image.Bounds() != image.Rect(0, 0, 49, 63) || got.Tile.Drop != 32 {
		t.Errorf("got a tile of %v with a drop of %d", got.Tile.Image.Bounds(), got.Tile.Drop)
	}
	want := find(t, halfDrop)
	want.Across.Step, want.Along.Step, want.Tile = image.Pt(49, 32), image.Pt(0, 63), got.Tile
	if !reflect.DeepEqual(got, want) {
		t.Errorf("got %+v, with %v and %v", got, got.Across, got.Along)
	}
}

func TestBadPageScalesAreRefused(t *testing.T) {
	for _, page := range []float64{0.5, -1, 101.7, math.NaN(), math.Inf(1)} {
		if _, err := FindWith(numbered(), 101.6, 0.1, Options{PageDotsPerInch: page}); !errors.Is(err, ErrPageScale) {
			t.Errorf("%v: got %v", page, err)
		}
	}
}

func TestCallersAtOnceGetTheSameAnswer(t *testing.T) {
	scan, want := halfDrop.Scan(), find(t, halfDrop)
	var callers sync.WaitGroup
	for range 6 {
		callers.Add(1)
		go func() {
			defer callers.Done()
			if got, err := Find(scan, halfDrop.DotsPerInch, UsualTolerance); err != nil || !reflect.DeepEqual(got, want) {
				t.Errorf("got %+v, %v", got, err)
			}
		}()
	}
	callers.Wait()
}

func TestNoBadPictureCrashesTheCaller(t *testing.T) {
	square := image.Rect(0, 0, 9, 9)
	for name, picture := range map[string]image.Image{
		"nil RGBA":         (*image.RGBA)(nil),
		"nil YCbCr":        (*image.YCbCr)(nil),
		"nil Paletted":     (*image.Paletted)(nil),
		"pixels cut short": &image.RGBA{Pix: make([]byte, 40), Stride: 36, Rect: square},
		"no pixels":        &image.Gray{Stride: 9, Rect: square},
		"short palette":    &image.Paletted{Pix: bytes.Repeat([]byte{7}, 81), Stride: 9, Rect: square, Palette: color.Palette{color.Black}},
		"beyond memory":    image.Rect(0, 0, 1<<23, 1<<23),
		"beyond counting":  image.Rectangle{Min: image.Pt(math.MinInt, 0), Max: image.Pt(math.MaxInt, 1)},
		"endless":          image.White,
	} {
		if _, err := Find(picture, 300, UsualTolerance); !errors.Is(err, ErrSize) {
			t.Errorf("%s as a scan: got %v", name, err)
		}
		if _, err := (Tile{Image: picture}).Preview(5, 5); !errors.Is(err, ErrSize) {
			t.Errorf("%s as a tile: got %v", name, err)
		}
	}
}
