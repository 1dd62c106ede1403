package fabric

// #include "lib/fabric.h"
import "C"

import (
	"errors"
	"image"
	"runtime"
	"unsafe"
)

// A Tile is one repeat of a print. A program can store its three fields, and build it again later.
type Tile struct {
	Image image.Image
	// Drop is how many pixels lower each column of tiles lies than the one to its left.
	Drop int
	// Shift is how many pixels further right each row of tiles lies than the one above it.
	// At most one of Drop and Shift isn't 0.
	Shift int
}

// ErrOffset is returned for a Tile whose Drop or Shift isn't valid.
var ErrOffset = errors.New("fabric: a tile may have a drop or a shift, from 0 to less than its size")

// Preview lays the tile over width by height pixels, starting with a whole one at the top left.
func (tile Tile) Preview(width, height int) (*image.RGBA, error) {
	var pinner runtime.Pinner
	defer pinner.Unpin()
	data, count, err := packed(tile.Image, &pinner)
	if err != nil {
		return nil, err
	}
	size := tile.Image.Bounds().Size()
	if !image.Pt(tile.Shift, tile.Drop).In(image.Rectangle{Max: size}) || tile.Drop != 0 && tile.Shift != 0 {
		return nil, ErrOffset
	}
	input := C.fabric_Tile{
		grid: C.fabric_Grid{
			width: C.int64_t(size.X), height: C.int64_t(size.Y),
			drop: C.int64_t(tile.Drop), shift: C.int64_t(tile.Shift),
		},
		pixels: C.fabric_RgbList{data: data, size: count},
	}

	var result C.fabric_RgbListOrProblem
	var preview *image.RGBA
	err = call(func(heap *C.fabric_Heap) C.fabric_TryStatus {
		return C.fabric_try_preview(heap, &input, C.int64_t(width), C.int64_t(height), &result)
	}, func() error {
		value := unsafe.Pointer(&result.anon0)
		if result.kind != C.fabric_RgbListOrProblem_ok {
			return problems[*(*C.fabric_Problem)(value)]
		}
		preview = unpacked(*(*C.fabric_RgbList)(value), width, height)
		return nil
	})
	return preview, err
}
