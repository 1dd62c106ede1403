package fabric

// #cgo LDFLAGS: ${SRCDIR}/lib/libfabric.a -lm
// #include <stdlib.h>
// #include "lib/fabric.h"
import "C"

import (
	_ "embed"
	"errors"
	"fmt"
	"image"
	"image/draw"
	"runtime"
	"unsafe"
)

// Go's cache ignores an archive in LDFLAGS. Embedding it makes Go notice each new build.
//
//go:embed lib/libfabric.a
var _ string

// ErrSize is returned for a picture with no pixels, or with more than can be counted.
var ErrSize = errors.New("fabric: the picture is empty or impossibly large")

var problems = map[C.fabric_Problem]error{
	C.fabric_Problem_bad_size: ErrSize,
}

// call makes one call of the library, and then has read copy its result into Go's memory, since
// all that the call allocated is freed afterward. A call that stops becomes an error.
func call(run func(*C.fabric_Heap) C.fabric_TryStatus, read func() error) error {
	// The reason for a stop is kept by the thread that made the call.
	runtime.LockOSThread()
	defer runtime.UnlockOSThread()

	heap := (*C.fabric_Heap)(C.calloc(1, C.sizeof_fabric_Heap))
	if heap == nil {
		return errors.New("fabric: out of memory")
	}
	defer C.free(unsafe.Pointer(heap))
	defer C.fabric_free_heap(heap)

	if run(heap) != C.fabric_RETURNED {
		return fmt.Errorf("fabric: %s", C.GoString(C.fabric_stopped()))
	}
	return read()
}

// packed returns a picture's pixels as the library reads them, pinned for use in a call.
func packed(picture image.Image, pinner *runtime.Pinner) (*C.fabric_Rgb, C.size_t, error) {
	if picture == nil || picture.Bounds().Empty() {
		return nil, 0, ErrSize
	}
	bounds := picture.Bounds()
	pixels := make([]C.fabric_Rgb, 0, bounds.Dx()*bounds.Dy())
	row := image.NewRGBA(image.Rect(0, 0, bounds.Dx(), 1))
	for y := bounds.Min.Y; y < bounds.Max.Y; y++ {
		draw.Draw(row, row.Rect, picture, image.Pt(bounds.Min.X, y), draw.Src)
		for p := row.Pix; len(p) > 0; p = p[4:] {
			pixels = append(pixels, C.fabric_Rgb{red: C.uint8_t(p[0]), green: C.uint8_t(p[1]), blue: C.uint8_t(p[2])})
		}
	}
	pinner.Pin(&pixels[0])
	return &pixels[0], C.size_t(len(pixels)), nil
}

// unpacked copies the library's pixels into an opaque picture.
func unpacked(list C.fabric_RgbList, width, height int) *image.RGBA {
	picture := image.NewRGBA(image.Rect(0, 0, width, height))
	for i, pixel := range unsafe.Slice(list.data, list.size) {
		p := picture.Pix[4*i:]
		p[0], p[1], p[2], p[3] = uint8(pixel.red), uint8(pixel.green), uint8(pixel.blue), 255
	}
	return picture
}
