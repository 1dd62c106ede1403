package main

import (
	"image"
	"image/color"
	"math"
	"path/filepath"
	"reflect"
	"strings"
	"testing"

	"fabric"
)

var (
	cream = color.RGBA{235, 226, 205, 255}
	navy  = color.RGBA{25, 35, 90, 255}
	red   = color.RGBA{170, 30, 40, 255}
)

// painted saves a scan, and returns the options that measure it.
func painted(t *testing.T, width, height int, dpi float64, colorAt func(x, y float64) color.RGBA) options {
	t.Helper()
	scan := image.NewRGBA(image.Rect(0, 0, width, height))
	for y := range height {
		for x := range width {
			scan.SetRGBA(x, y, colorAt(float64(x), float64(y)))
		}
	}
	path := filepath.Join(t.TempDir(), "scan.png")
	if err := save(path, scan); err != nil {
		t.Fatal(err)
	}
	return options{scan: path, dpi: dpi}
}

// isInDot returns whether a point is within a radius of the middle of its cell.
func isInDot(x, y, width, height, radius float64) bool {
	return math.Hypot(math.Remainder(x-width/2, width), math.Remainder(y-height/2, height)) <= radius
}

// halfDrop is a print of dots that repeats every 56 by 80 pixels.
func halfDrop(x, y float64) color.RGBA {
	if isInDot(x, y-40*math.Floor(x/56), 56, 80, 10) {
		return navy
	}
	return cream
}

// alternating is a print of dots in cells of 80 pixels, whose rows are navy and red in turn.
func alternating(x, y float64) color.RGBA {
	if isInDot(x, y, 80, 80, 16) {
		return []color.RGBA{navy, red}[int(y/80)%2]
	}
	return cream
}

func TestWavyClothIsQuotedWithADoubt(t *testing.T) {
	wavy := painted(t, 800, 1120, 101.6, func(x, y float64) color.RGBA {
		return halfDrop(x+3.5*math.Sin(y/90), y+3.5*math.Sin(x/120))
	})
	want := "layout: unknown\n" +
		"across: " + notMeasured +
		"along:  140.0 mm, a step of (0,560) pixels\n" +
		"doubt:  14.0 x 20.0 mm, half-drop, at a tolerance of 0.2\n"
	if got := report(t, wavy); got != want {
		t.Errorf("got %q", got)
	}
}

func TestFlatClothGetsOnlyThreeLines(t *testing.T) {
	want := "layout: half-drop\n" +
		"across: 14.0 mm, a step of (56,40) pixels\n" +
		"along:  20.0 mm, a step of (0,80) pixels\n"
	if got := report(t, painted(t, 800, 1120, 101.6, halfDrop)); got != want {
		t.Errorf("got %q", got)
	}
}

func TestDoubtShowsADashForAnAbsentSize(t *testing.T) {
	spotted := func(x, y float64) color.RGBA {
		if isInDot(x, y, 120, 160, 20) {
			return red
		}
		return []color.RGBA{navy, cream}[int(x/10)%2]
	}
	for want, o := range map[string]options{
		"doubt:  - x 20.0 mm, unknown, at a tolerance of 0.2": painted(t, 120, 1120, 101.6, alternating),
		"doubt:  8.0 x - mm, stripes, at a tolerance of 0.2":  painted(t, 500, 700, 63.5, spotted),
	} {
		if lines := strings.Split(report(t, o), "\n"); len(lines) != 5 || lines[3] != want {
			t.Errorf("wanted %q, and got %q", want, lines)
		}
	}
}

func TestDoubtNamesTwiceTheToleranceAndLeavesTheTile(t *testing.T) {
	o := painted(t, 800, 1120, 101.6, alternating)
	o.tolerance, o.tile = 0.0925, filepath.Join(t.TempDir(), "tile.png")
	want := "layout: straight\n" +
		"across: 20.0 mm, a step of (80,0) pixels\n" +
		"along:  40.0 mm, a step of (0,160) pixels\n" +
		"doubt:  20.0 x 20.0 mm, straight, at a tolerance of 0.185\n"
	var out strings.Builder
	if err := run(o, &out); err != nil || out.String() != want {
		t.Errorf("got %q, %v", out.String(), err)
	}
	if saved, err := load(options{scan: o.tile}); err != nil || saved.Bounds() != image.Rect(0, 0, 80, 160) {
		t.Errorf("the reported tile wasn't saved: %v", err)
	}
}

func TestDoubtReachesGoAsTheLooserAnswer(t *testing.T) {
	scan, err := load(painted(t, 240, 480, 101.6, alternating))
	if err != nil {
		t.Fatal(err)
	}
	repeat, err := fabric.Find(scan, 101.6, 0.1)
	if err != nil || repeat.Doubt == nil {
		t.Fatalf("got %+v, %v", repeat, err)
	}
	looser, err := fabric.Find(scan, 101.6, 0.2)
	if err != nil {
		t.Fatal(err)
	}
	want := &fabric.Doubt{
		AcrossMillimeters: &looser.Across.Millimeters, AlongMillimeters: &looser.Along.Millimeters,
		Layout: looser.Layout, Mismatch: looser.Mismatch,
	}
	if !reflect.DeepEqual(repeat.Doubt, want) {
		t.Errorf("wanted %+v, and got %+v", want, repeat.Doubt)
	}
}
