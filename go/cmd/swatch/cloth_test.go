package main

import (
	"errors"
	"image"
	"image/color"
	"io"
	"slices"
	"strings"
	"testing"

	"fabric"
)

func TestBoxesAreLeftOutAndTheClothIsPrinted(t *testing.T) {
	labeled := painted(t, 800, 1120, 101.6, func(x, y float64) color.RGBA {
		if isIn(x, y, 200, 400, 320, 240) {
			return white
		}
		return check(x, y)
	})
	want := "layout: unknown\n" +
		"across: " + notMeasured +
		"along:  50.0 mm, a step of (0,200) pixels\n" +
		"cloth:  110.0 x 280.0 mm, at (0,0)\n"
	if got := report(t, skipping(t, labeled, "200,400,320,240", "440,-10,1000,2000")); got != want {
		t.Errorf("got %q", got)
	}
}

func TestABoxOverEverythingLeavesNoCloth(t *testing.T) {
	o := skipping(t, painted(t, 80, 60, 101.6, check), "0,0,80,60")
	if got := report(t, o); !strings.HasSuffix(got, notMeasured+"cloth:  none\n") {
		t.Errorf("got %q", got)
	}
}

func TestClothIsPrintedAfterTheDoubt(t *testing.T) {
	o := painted(t, 800, 1120, 101.6, func(x, y float64) color.RGBA {
		switch {
		case isIn(x, y, 600, 500, 150, 80):
			return black
		case isIn(x, y, 160, 240, 480, 640):
			return alternating(x, y)
		default:
			return white
		}
	})
	o.Uncropped = true
	want := "layout: straight\n" +
		"across: 20.0 mm, a step of (80,0) pixels\n" +
		"along:  40.0 mm, a step of (0,160) pixels\n" +
		"doubt:  20.0 x 20.0 mm, straight, at a tolerance of 0.2\n" +
		"cloth:  115.0 x 155.0 mm, at (170,250)\n"
	if got := report(t, skipping(t, o, "600,500,150,80")); got != want {
		t.Errorf("got %q", got)
	}
}

func TestABareLidLeavesNoCloth(t *testing.T) {
	o := painted(t, 800, 1120, 101.6, func(x, y float64) color.RGBA { return white })
	o.Uncropped = true
	if got := report(t, o); !strings.HasSuffix(got, notMeasured+"cloth:  none\n") {
		t.Errorf("got %q", got)
	}
}

func TestUncroppedSampleLiesOnALid(t *testing.T) {
	o := options{sample: true, dpi: 127, Options: fabric.Options{Uncropped: true}}
	lines := strings.Split(report(t, o), "\n")
	want := []string{
		"layout: half-drop",
		"across: 48.0 mm, a step of (240,160) pixels",
		"along:  64.0 mm, a step of (0,320) pixels",
	}
	if len(lines) != 5 || !slices.Equal(lines[:3], want) || !strings.HasPrefix(lines[3], "cloth:  13") {
		t.Errorf("got %q", lines)
	}
}

func TestBadBoxesAreRefused(t *testing.T) {
	o := skipping(t, painted(t, 80, 60, 101.6, check), "10,10,0,5")
	o.tolerance = fabric.UsualTolerance
	if err := run(o, io.Discard); !errors.Is(err, fabric.ErrBox) {
		t.Errorf("got %v", err)
	}
	for _, text := range []string{"", "1,2,3", "1,2,3,4,5", "1,2,3,4.5", "1,2,,4"} {
		if o.addBox(text) == nil {
			t.Errorf("%q was taken for a box", text)
		}
	}
}

func TestRectanglesAreCountedFromTheTopLeftPixel(t *testing.T) {
	scan := image.NewGray(image.Rect(100, 200, 180, 260))
	boxes := []fabric.Rectangle{{Width: 10, Height: 60}, {Width: 80, Height: 5}}
	repeat, err := fabric.FindWith(scan, 101.6, 0.1, fabric.Options{Skip: boxes})
	want := fabric.Rectangle{Left: 10, Top: 5, Width: 70, Height: 55}
	if err != nil || repeat.Cloth == nil || *repeat.Cloth != want {
		t.Errorf("got %+v, %v", repeat.Cloth, err)
	}
}
