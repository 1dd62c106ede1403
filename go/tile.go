package fabric

import (
	"errors"
	"image"
)

// A Tile is one repeat of a print. A program can store its three fields, and build it again later.
type Tile struct {
	Image image.Image
	// Drop is how many pixels lower each column of tiles lies than the one to its left.
	Drop int
	// Shift is how many pixels further right each row of tiles lies than the one above it.
	// At most one of Drop and Shift isn't 0.
	Shift int
}

// ErrOffset is returned for a Tile whose Drop or Shift isn't valid.
var ErrOffset = errors.New("fabric: a tile may have a drop or a shift, from 0 to less than its size")

// Preview lays the tile over width by height pixels, starting with a whole one at the top left.
func (tile Tile) Preview(width, height int) (*image.RGBA, error) {
	return renderPreview(tile, width, height)
}

func (tile Tile) hasValidOffsets(size image.Point) bool {
	return image.Pt(tile.Shift, tile.Drop).In(image.Rectangle{Max: size}) && (tile.Drop == 0 || tile.Shift == 0)
}
