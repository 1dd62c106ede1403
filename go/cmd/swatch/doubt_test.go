package main

import (
	"image"
	"image/color"
	"math"
	"path/filepath"
	"reflect"
	"strings"
	"testing"

	"fabric"
)

func TestWavyClothIsQuotedWithADoubt(t *testing.T) {
	wavy := painted(t, 800, 1120, 101.6, func(x, y float64) color.RGBA {
		return halfDrop(x+3.5*math.Sin(y/90), y+3.5*math.Sin(x/120))
	})
	want := "layout: unknown\n" +
		"across: " + notMeasured +
		"along:  140.0 mm, a step of (0,560) pixels\n" +
		"doubt:  14.0 x 20.0 mm, half-drop, at a tolerance of 0.2\n"
	if got := report(t, wavy); got != want {
		t.Errorf("got %q", got)
	}
}

func TestFlatClothGetsOnlyThreeLines(t *testing.T) {
	want := "layout: half-drop\n" +
		"across: 14.0 mm, a step of (56,40) pixels\n" +
		"along:  20.0 mm, a step of (0,80) pixels\n"
	if got := report(t, painted(t, 800, 1120, 101.6, halfDrop)); got != want {
		t.Errorf("got %q", got)
	}
}

func TestDoubtShowsADashForAnAbsentSize(t *testing.T) {
	spotted := func(x, y float64) color.RGBA {
		if isInDot(x, y, 120, 160, 20) {
			return red
		}
		return []color.RGBA{navy, cream}[int(x/10)%2]
	}
	for want, o := range map[string]options{
		"doubt:  - x 20.0 mm, unknown, at a tolerance of 0.2": painted(t, 120, 1120, 101.6, alternating),
		"doubt:  8.0 x - mm, stripes, at a tolerance of 0.2":  painted(t, 500, 700, 63.5, spotted),
	} {
		if lines := strings.Split(report(t, o), "\n"); len(lines) != 5 || lines[3] != want {
			t.Errorf("wanted %q, and got %q", want, lines)
		}
	}
}

func TestDoubtNamesTwiceTheToleranceAndLeavesTheTile(t *testing.T) {
	o := painted(t, 800, 1120, 101.6, alternating)
	o.tolerance, o.tile = 0.0925, filepath.Join(t.TempDir(), "tile.png")
	want := "layout: straight\n" +
		"across: 20.0 mm, a step of (80,0) pixels\n" +
		"along:  40.0 mm, a step of (0,160) pixels\n" +
		"doubt:  20.0 x 20.0 mm, straight, at a tolerance of 0.185\n"
	var out strings.Builder
	if err := run(o, &out); err != nil || out.String() != want {
		t.Errorf("got %q, %v", out.String(), err)
	}
	if saved, err := load(options{scan: o.tile}); err != nil || saved.Bounds() != image.Rect(0, 0, 80, 160) {
		t.Errorf("the reported tile wasn't saved: %v", err)
	}
}

func TestDoubtReachesGoAsTheLooserAnswer(t *testing.T) {
	scan, err := load(painted(t, 240, 480, 101.6, alternating))
	if err != nil {
		t.Fatal(err)
	}
	repeat, err := fabric.Find(scan, 101.6, 0.1)
	if err != nil || repeat.Doubt == nil {
		t.Fatalf("got %+v, %v", repeat, err)
	}
	looser, err := fabric.Find(scan, 101.6, 0.2)
	if err != nil {
		t.Fatal(err)
	}
	want := &fabric.Doubt{
		AcrossMillimeters: &looser.Across.Millimeters, AlongMillimeters: &looser.Along.Millimeters,
		Layout: looser.Layout, Mismatch: looser.Mismatch,
	}
	if !reflect.DeepEqual(repeat.Doubt, want) {
		t.Errorf("wanted %+v, and got %+v", want, repeat.Doubt)
	}
}
