package main

import (
	"image"
	"image/jpeg"
	"io"
	"os"
	"path/filepath"
	"strings"
	"testing"

	"fabric/internal/sample"
)

func TestSampleAndItsPreviewHaveTheSameRepeat(t *testing.T) {
	folder := t.TempDir()
	tile, preview := filepath.Join(folder, "tile.png"), filepath.Join(folder, "preview.png")
	want := "layout: half-drop\n" +
		"across: 48.0 mm, a step of (240,160) pixels\n" +
		"along:  64.0 mm, a step of (0,320) pixels\n"
	if got := report(t, options{sample: true, dpi: 127, tile: tile, preview: preview}); got != want {
		t.Errorf("the sample gave %q", got)
	}
	if got := report(t, options{scan: preview, dpi: 127}); got != want {
		t.Errorf("the preview gave %q", got)
	}
	if saved, err := load(options{scan: tile}); err != nil || saved.Bounds() != image.Rect(0, 0, 240, 320) {
		t.Errorf("the tile wasn't saved: %v", err)
	}
}

func TestShortJPEGIsMeasuredAcrossOnly(t *testing.T) {
	path := filepath.Join(t.TempDir(), "scan.jpg")
	file, err := os.Create(path)
	if err != nil {
		t.Fatal(err)
	}
	defer file.Close()
	swatch := sample.Swatch{Width: 100, Height: 60, RepeatWidth: 30, RepeatHeight: 40, DotsPerInch: 127}
	if err := jpeg.Encode(file, swatch.Scan(), nil); err != nil {
		t.Fatal(err)
	}
	want := "layout: unknown\n" +
		"across: 30.0 mm, a step of (150,0) pixels\n" +
		"along:  " + notMeasured
	if got := report(t, options{scan: path, dpi: 127}); got != want {
		t.Errorf("got %q", got)
	}
}

func TestFailuresAreReported(t *testing.T) {
	folder := t.TempDir()
	plain := filepath.Join(folder, "plain.png")
	if err := save(plain, image.NewGray(image.Rect(0, 0, 40, 40))); err != nil {
		t.Fatal(err)
	}
	for want, o := range map[string]options{
		"no such file":    {scan: filepath.Join(folder, "missing.png"), dpi: 300, tolerance: 0.1},
		"unknown format":  {scan: "main.go", dpi: 300, tolerance: 0.1},
		"scale must be":   {scan: plain, dpi: -1, tolerance: 0.1},
		"no tile to save": {scan: plain, dpi: 300, tolerance: 0.1, tile: filepath.Join(folder, "tile.png")},
	} {
		if err := run(o, io.Discard); err == nil || !strings.Contains(err.Error(), want) {
			t.Errorf("wanted %q, and got %v", want, err)
		}
	}
}
