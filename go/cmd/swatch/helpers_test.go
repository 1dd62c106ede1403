// What the small caller's tests share: the prints that they draw, and the ways to run it on one.

package main

import (
	"image"
	"image/color"
	"math"
	"path/filepath"
	"strings"
	"testing"

	"fabric"
)

const notMeasured = "not measured: the scan shows under two repeats, or they differ too much\n"

var (
	cream = color.RGBA{235, 226, 205, 255}
	navy  = color.RGBA{25, 35, 90, 255}
	red   = color.RGBA{170, 30, 40, 255}
	white = color.RGBA{250, 250, 250, 255}
	black = color.RGBA{20, 20, 20, 255}
)

func isIn(x, y, left, top, width, height float64) bool {
	return left <= x && x < left+width && top <= y && y < top+height
}

// isInDot returns whether a point is within a radius of the middle of its cell.
func isInDot(x, y, width, height, radius float64) bool {
	return math.Hypot(math.Remainder(x-width/2, width), math.Remainder(y-height/2, height)) <= radius
}

// halfDrop is a print of dots that repeats every 56 by 80 pixels.
func halfDrop(x, y float64) color.RGBA {
	if isInDot(x, y-40*math.Floor(x/56), 56, 80, 10) {
		return navy
	}
	return cream
}

// alternating is a print of dots in cells of 80 pixels, whose rows are navy and red in turn.
func alternating(x, y float64) color.RGBA {
	if isInDot(x, y, 80, 80, 16) {
		return []color.RGBA{navy, red}[int(y/80)%2]
	}
	return cream
}

// check is a print that repeats every 240 by 200 pixels.
func check(x, y float64) color.RGBA {
	switch {
	case math.Mod(y, 200) < 60:
		return navy
	case math.Mod(x, 240) < 120:
		return red
	default:
		return cream
	}
}

// painted saves a scan, and returns the options that measure it.
func painted(t *testing.T, width, height int, dpi float64, colorAt func(x, y float64) color.RGBA) options {
	t.Helper()
	scan := image.NewRGBA(image.Rect(0, 0, width, height))
	for y := range height {
		for x := range width {
			scan.SetRGBA(x, y, colorAt(float64(x), float64(y)))
		}
	}
	path := filepath.Join(t.TempDir(), "scan.png")
	if err := save(path, scan); err != nil {
		t.Fatal(err)
	}
	return options{scan: path, dpi: dpi}
}

// skipping adds boxes to the options, as -skip does.
func skipping(t *testing.T, o options, boxes ...string) options {
	t.Helper()
	for _, box := range boxes {
		if err := o.addBox(box); err != nil {
			t.Fatal(err)
		}
	}
	return o
}

// report returns what the small caller prints at the usual tolerance.
func report(t *testing.T, o options) string {
	t.Helper()
	o.tolerance = fabric.UsualTolerance
	var out strings.Builder
	if err := run(o, &out); err != nil {
		t.Fatal(err)
	}
	return out.String()
}
