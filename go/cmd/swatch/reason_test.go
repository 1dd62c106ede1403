package main

import (
	"image/color"
	"io"
	"math"
	"path/filepath"
	"strings"
	"testing"

	"fabric"
)

const noTile = "no repeat was found, so there's no tile to save"

func labeledDots(x, y float64) color.RGBA {
	if isIn(x, y, 200, 400, 200, 120) {
		return black
	}
	return halfDrop(x, y)
}

func TestALabelWithNoBoxIsNotBlamedOnTheScansSize(t *testing.T) {
	o := painted(t, 800, 1120, 101.6, labeledDots)
	if got := report(t, o); got != "layout: unknown\nacross: "+notMeasured+"along:  "+notMeasured {
		t.Errorf("got %q", got)
	}
	want := "layout: half-drop\n" +
		"across: 14.0 mm, a step of (56,40) pixels\n" +
		"along:  20.0 mm, a step of (0,80) pixels\n"
	if got := report(t, skipping(t, o, "200,400,200,120")); !strings.HasPrefix(got, want) {
		t.Errorf("with a box, got %q", got)
	}
	o.tolerance, o.tile = fabric.UsualTolerance, filepath.Join(t.TempDir(), "tile.png")
	if err := run(o, io.Discard); err == nil || err.Error() != noTile {
		t.Errorf("saving the tile gave %v", err)
	}
}

// The library doesn't say why it found no repeat, so the reason has to be true of every cause.
func TestEveryCauseOfNoRepeatGetsAReasonThatCoversIt(t *testing.T) {
	scattered := func(x, y float64) color.RGBA {
		return halfDrop(x+y*y/300, y+x*x/170)
	}
	for cause, o := range map[string]options{
		"too small": painted(t, 300, 300, 101.6, check),
		"plain":     painted(t, 300, 300, 101.6, func(x, y float64) color.RGBA { return cream }),
		"labeled":   painted(t, 500, 600, 101.6, labeledDots),
		"irregular": painted(t, 400, 400, 101.6, scattered),
	} {
		o.tolerance, o.preview = fabric.UsualTolerance, filepath.Join(t.TempDir(), "preview.png")
		var out strings.Builder
		err := run(o, &out)
		if strings.Count(out.String(), notMeasured) != 2 || err == nil || err.Error() != noTile {
			t.Errorf("%s cloth gave %q, %v", cause, out.String(), err)
		}
	}
}

func TestANarrowScanGivesTheSameReason(t *testing.T) {
	want := "layout: unknown\nacross: " + notMeasured + "along:  20.0 mm, a step of (0,80) pixels\n"
	if got := report(t, painted(t, 100, 1120, 101.6, halfDrop)); got != want {
		t.Errorf("got %q", got)
	}
}

func TestStripesHaveNoRepeatToMatch(t *testing.T) {
	stripes := painted(t, 800, 1120, 101.6, func(x, y float64) color.RGBA {
		if math.Mod(x, 40) < 20 {
			return navy
		}
		return cream
	})
	if got := report(t, stripes); !strings.HasSuffix(got, "along:  no repeat to match\n") {
		t.Errorf("got %q", got)
	}
}
