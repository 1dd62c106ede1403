package main

import (
	"image"
	"image/color"
	"math"
	"path/filepath"
	"testing"
)

var (
	cream = color.RGBA{235, 226, 205, 255}
	navy  = color.RGBA{25, 35, 90, 255}
)

// painted saves a scan, and returns the options that measure it.
func painted(t *testing.T, width, height int, dpi float64, colorAt func(x, y float64) color.RGBA) options {
	t.Helper()
	scan := image.NewRGBA(image.Rect(0, 0, width, height))
	for y := range height {
		for x := range width {
			scan.SetRGBA(x, y, colorAt(float64(x), float64(y)))
		}
	}
	path := filepath.Join(t.TempDir(), "scan.png")
	if err := save(path, scan); err != nil {
		t.Fatal(err)
	}
	return options{scan: path, dpi: dpi}
}

// isInDot returns whether a point is within a radius of the middle of its cell.
func isInDot(x, y, width, height, radius float64) bool {
	return math.Hypot(math.Remainder(x-width/2, width), math.Remainder(y-height/2, height)) <= radius
}

// halfDrop is a print of dots that repeats every 56 by 80 pixels.
func halfDrop(x, y float64) color.RGBA {
	if isInDot(x, y-40*math.Floor(x/56), 56, 80, 10) {
		return navy
	}
	return cream
}

func TestWavyClothIsQuotedWithADoubt(t *testing.T) {
	wavy := painted(t, 800, 1120, 101.6, func(x, y float64) color.RGBA {
		return halfDrop(x+3.5*math.Sin(y/90), y+3.5*math.Sin(x/120))
	})
	want := "layout: unknown\n" +
		"across: not measured, as the scan doesn't show two repeats\n" +
		"along:  140.0 mm, a step of (0,560) pixels\n" +
		"doubt:  14.0 x 20.0 mm, half-drop, at a tolerance of 0.2\n"
	if got := report(t, wavy); got != want {
		t.Errorf("got %q", got)
	}
}
