package main

import (
	"errors"
	"image"
	"image/color"
	"io"
	"path/filepath"
	"strings"
	"testing"

	"fabric"
)

// saved returns the report, and the sizes of the tile and the preview that were saved with it.
func saved(t *testing.T, o options) (text string, tile, preview image.Point) {
	t.Helper()
	folder := t.TempDir()
	o.tile, o.preview = filepath.Join(folder, "tile.png"), filepath.Join(folder, "preview.png")
	sizeOf := func(path string) image.Point {
		picture, err := load(options{scan: path})
		if err != nil {
			t.Fatal(err)
		}
		return picture.Bounds().Size()
	}
	text = report(t, o)
	return text, sizeOf(o.tile), sizeOf(o.preview)
}

func TestSampleIsSavedAtThePageScale(t *testing.T) {
	want := "layout: half-drop\n" +
		"across: 48.0 mm, a step of (96,64) pixels\n" +
		"along:  64.0 mm, a step of (0,128) pixels\n"
	got, tile, preview := saved(t, options{sample: true, dpi: 254, Options: fabric.Options{PageDotsPerInch: 50.8}})
	if got != want || tile != image.Pt(96, 128) || preview != image.Pt(420, 594) {
		t.Errorf("got %q, a tile of %v and a preview of %v", got, tile, preview)
	}
}

func TestPreviewIsToTheNearestPixelAndAtLeastOne(t *testing.T) {
	o := painted(t, 403, 41, 101.6, func(x, y float64) color.RGBA { return check(6*x, 100) })
	for page, want := range map[float64]image.Point{101.6: {403, 41}, 25.4: {101, 10}, 1: {4, 1}} {
		o.PageDotsPerInch = page
		if _, _, preview := saved(t, o); preview != want {
			t.Errorf("at %v, got %v", page, preview)
		}
	}
}

func TestPageScaleLeavesTheDoubtAndTheClothAlone(t *testing.T) {
	o := painted(t, 800, 1120, 101.6, func(x, y float64) color.RGBA {
		if isIn(x, y, 160, 240, 480, 640) {
			return alternating(x, y)
		}
		return white
	})
	o.Uncropped = true
	_, cloth, _ := strings.Cut(report(t, o), "cloth:")
	want := "layout: straight\n" +
		"across: 20.0 mm, a step of (20,0) pixels\n" +
		"along:  40.0 mm, a step of (0,40) pixels\n" +
		"doubt:  20.0 x 20.0 mm, straight, at a tolerance of 0.2\n" +
		"cloth:" + cloth
	o.PageDotsPerInch = 25.4
	if got, _, preview := saved(t, o); got != want || preview != image.Pt(200, 280) {
		t.Errorf("got %q, and a preview of %v", got, preview)
	}
}

func TestPageScaleAboveTheScansIsRefused(t *testing.T) {
	o := painted(t, 80, 60, 101.6, check)
	o.PageDotsPerInch, o.tolerance = 101.7, fabric.UsualTolerance
	if err := run(o, io.Discard); !errors.Is(err, fabric.ErrPageScale) {
		t.Errorf("got %v", err)
	}
}
