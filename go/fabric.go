// Package fabric finds the repeat in a scan of printed cloth, and cuts one seamless tile of it.
// Any number of goroutines may call it at once.
package fabric

import "image"

// UsualTolerance suits a flatbed scan of flat cloth.
const UsualTolerance = usualTolerance

// A Layout says how a print's repeats are arranged.
type Layout string

const (
	Unknown   Layout = "unknown"   // The scan doesn't show enough to tell.
	Straight  Layout = "straight"  // The repeats line up both ways.
	HalfDrop  Layout = "half-drop" // Each column is half a repeat lower than the last.
	OtherDrop Layout = "drop"      // Each column is lower by some other amount.
	Brick     Layout = "brick"     // Each row is shifted, and no step goes straight along the cloth.
	Stripes   Layout = "stripes"   // The print never changes in one direction.
)

// A Measurement is the repeat in one direction.
type Measurement struct {
	// Step leads from one tile of a preview to the next, including any drop or shift. It's in the
	// page's pixels if there's a page scale, and otherwise in the scan's.
	Step image.Point
	// Millimeters is the repeat's size in this direction, before it was rounded to whole pixels.
	Millimeters float64
}

// A Repeat is what was found in a scan.
type Repeat struct {
	// Across is the repeat from side to side of the scan, and Along from top to bottom.
	// Each is nil unless the scan shows it at least twice.
	Across, Along *Measurement
	Layout        Layout
	// Tile is nil if no repeat was found.
	Tile *Tile
	// TiltDegrees is how far the cloth is turned clockwise in the scan. The tile is turned back.
	TiltDegrees float64
	// Mismatch is how much the repeats differ, on the tolerance's scale.
	Mismatch float64
	// Doubt is nil unless twice the tolerance gives a size under three quarters of one that's
	// reported here. Then look at the swatch, and take the smaller unless its motifs really alternate.
	Doubt *Doubt
	// Cloth is the smallest rectangle around the kept cloth. It's nil if nothing was kept, or if the
	// call was neither uncropped nor had a box.
	Cloth *Rectangle
}

// A Rectangle is an upright part of a scan, in pixels. The scan's top left pixel is at 0, 0,
// wherever its Bounds start.
type Rectangle struct {
	Left, Top, Width, Height int
}

// Options leave pixels out of a scan, so that the rest are the kept cloth, and set the tile's scale.
type Options struct {
	// Uncropped finds the swatch, and leaves out the lid around it and any plain selvedge.
	Uncropped bool
	// Skip lists boxes to leave out, such as a label or a stain. They may overlap or run off the scan.
	Skip []Rectangle
	// PageDotsPerInch is the scale of the tile, its previews and the steps, from 1 up to the scan's.
	// With 0 they're at the scan's. The cloth is measured on the scan either way.
	PageDotsPerInch float64
}

// A Doubt is what the same scan is given at twice the tolerance. For its tile and steps, call
// again with that tolerance and the same options.
type Doubt struct {
	// Each size is nil if it wouldn't be measured.
	AcrossMillimeters, AlongMillimeters *float64
	Layout                              Layout
	Mismatch                            float64
}

// Find measures the print in a scan, which should show nothing but cloth. The tolerance is the
// share of the print's contrast that may differ between repeats, and the smallest repeat within it
// is chosen. A motif on a regular ground gets the ground's repeat if that fits in every direction,
// and otherwise the whole print's. A scan with no repeat isn't an error.
func Find(scan image.Image, dotsPerInch, tolerance float64) (Repeat, error) {
	return FindWith(scan, dotsPerInch, tolerance, Options{})
}

// FindWith is like Find, but measures only the cloth that the options keep, and gives the tile at
// any page scale that they set. If they keep nothing, that isn't an error.
func FindWith(scan image.Image, dotsPerInch, tolerance float64, options Options) (Repeat, error) {
	return findRepeat(scan, dotsPerInch, tolerance, options)
}
