package main

import (
	"errors"
	"image"
	"image/color"
	"io"
	"math"
	"strings"
	"testing"

	"fabric"
)

var white = color.RGBA{250, 250, 250, 255}

// check is a print that repeats every 240 by 200 pixels.
func check(x, y float64) color.RGBA {
	switch {
	case math.Mod(y, 200) < 60:
		return navy
	case math.Mod(x, 240) < 120:
		return red
	default:
		return cream
	}
}

func isIn(x, y, left, top, width, height float64) bool {
	return left <= x && x < left+width && top <= y && y < top+height
}

func skipping(t *testing.T, o options, boxes ...string) options {
	t.Helper()
	for _, box := range boxes {
		if err := o.addBox(box); err != nil {
			t.Fatal(err)
		}
	}
	return o
}

func TestBoxesAreLeftOutAndTheClothIsPrinted(t *testing.T) {
	labeled := painted(t, 800, 1120, 101.6, func(x, y float64) color.RGBA {
		if isIn(x, y, 200, 400, 320, 240) {
			return white
		}
		return check(x, y)
	})
	want := "layout: unknown\n" +
		"across: not measured, as the scan doesn't show two repeats\n" +
		"along:  50.0 mm, a step of (0,200) pixels\n" +
		"cloth:  110.0 x 280.0 mm, at (0,0)\n"
	if got := report(t, skipping(t, labeled, "200,400,320,240", "440,-10,1000,2000")); got != want {
		t.Errorf("got %q", got)
	}
}

func TestABoxOverEverythingLeavesNoCloth(t *testing.T) {
	o := skipping(t, painted(t, 80, 60, 101.6, check), "0,0,80,60")
	if got := report(t, o); !strings.HasSuffix(got, "two repeats\ncloth:  none\n") {
		t.Errorf("got %q", got)
	}
}

func TestBadBoxesAreRefused(t *testing.T) {
	o := skipping(t, painted(t, 80, 60, 101.6, check), "10,10,0,5")
	o.tolerance = fabric.UsualTolerance
	if err := run(o, io.Discard); !errors.Is(err, fabric.ErrBox) {
		t.Errorf("got %v", err)
	}
	for _, text := range []string{"", "1,2,3", "1,2,3,4,5", "1,2,3,4.5", "1,2,,4"} {
		if o.addBox(text) == nil {
			t.Errorf("%q was taken for a box", text)
		}
	}
}

func TestRectanglesAreCountedFromTheTopLeftPixel(t *testing.T) {
	scan := image.NewGray(image.Rect(100, 200, 180, 260))
	boxes := []fabric.Rectangle{{Width: 10, Height: 60}, {Width: 80, Height: 5}}
	repeat, err := fabric.FindWith(scan, 101.6, 0.1, fabric.Options{Skip: boxes})
	want := fabric.Rectangle{Left: 10, Top: 5, Width: 70, Height: 55}
	if err != nil || repeat.Cloth == nil || *repeat.Cloth != want {
		t.Errorf("got %+v, %v", repeat.Cloth, err)
	}
}
