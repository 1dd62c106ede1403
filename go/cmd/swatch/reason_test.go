package main

import (
	"image/color"
	"io"
	"math"
	"path/filepath"
	"strings"
	"testing"

	"fabric"
)

const (
	notMeasured = "not measured: the scan shows under two repeats, or they differ too much\n"
	noTile      = "no repeat was found, so there's no tile to save"
)

func labeledDots(x, y float64) color.RGBA {
	if isIn(x, y, 200, 400, 200, 120) {
		return black
	}
	return halfDrop(x, y)
}

func TestALabelWithNoBoxIsNotBlamedOnTheScansSize(t *testing.T) {
	o := painted(t, 800, 1120, 101.6, labeledDots)
	if got := report(t, o); got != "layout: unknown\nacross: "+notMeasured+"along:  "+notMeasured {
		t.Errorf("got %q", got)
	}
	want := "layout: half-drop\n" +
		"across: 14.0 mm, a step of (56,40) pixels\n" +
		"along:  20.0 mm, a step of (0,80) pixels\n"
	if got := report(t, skipping(t, o, "200,400,200,120")); !strings.HasPrefix(got, want) {
		t.Errorf("with a box, got %q", got)
	}
	o.tolerance, o.tile = fabric.UsualTolerance, filepath.Join(t.TempDir(), "tile.png")
	if err := run(o, io.Discard); err == nil || err.Error() != noTile {
		t.Errorf("saving the tile gave %v", err)
	}
}

func TestANarrowScanGivesTheSameReason(t *testing.T) {
	want := "layout: unknown\nacross: " + notMeasured + "along:  20.0 mm, a step of (0,80) pixels\n"
	if got := report(t, painted(t, 100, 1120, 101.6, halfDrop)); got != want {
		t.Errorf("got %q", got)
	}
}

func TestStripesHaveNoRepeatToMatch(t *testing.T) {
	stripes := painted(t, 800, 1120, 101.6, func(x, y float64) color.RGBA {
		if math.Mod(x, 40) < 20 {
			return navy
		}
		return cream
	})
	if got := report(t, stripes); !strings.HasSuffix(got, "along:  no repeat to match\n") {
		t.Errorf("got %q", got)
	}
}
