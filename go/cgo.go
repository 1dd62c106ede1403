// All that touches C is in this file, since cgo rejects one of the header's types if two files use it.

package fabric

// #cgo LDFLAGS: ${SRCDIR}/lib/libfabric.a -lm
// #include <stdlib.h>
// #include "lib/fabric.h"
import "C"

import (
	_ "embed"
	"errors"
	"fmt"
	"image"
	"image/draw"
	"math"
	"runtime"
	"unsafe"
)

// Go's cache ignores an archive in LDFLAGS. Embedding it makes Go notice each new build.
//
//go:embed lib/libfabric.a
var _ string

// The errors for arguments that the library refuses.
var (
	ErrSize      = errors.New("fabric: the picture is empty, unreadable or impossibly large")
	ErrScale     = errors.New("fabric: the scale must be finite, and at least 1 dot per inch")
	ErrTolerance = errors.New("fabric: the tolerance must be above 0 and below 1")
	ErrBox       = errors.New("fabric: a box must be at least 1 pixel wide and high")
	ErrPageScale = errors.New("fabric: the page scale must be 0, or from 1 dot per inch up to the scan's")
)

var problems = map[C.fabric_Problem]error{
	C.fabric_Problem_bad_size:       ErrSize,
	C.fabric_Problem_bad_scale:      ErrScale,
	C.fabric_Problem_bad_tolerance:  ErrTolerance,
	C.fabric_Problem_bad_box:        ErrBox,
	C.fabric_Problem_bad_page_scale: ErrPageScale,
}

var layouts = map[C.fabric_Layout]Layout{
	C.fabric_Layout_unknown:    Unknown,
	C.fabric_Layout_straight:   Straight,
	C.fabric_Layout_half_drop:  HalfDrop,
	C.fabric_Layout_other_drop: OtherDrop,
	C.fabric_Layout_brick:      Brick,
	C.fabric_Layout_stripes:    Stripes,
}

const usualTolerance = float64(C.fabric_usual_tolerance)

func findRepeat(scan image.Image, dotsPerInch, tolerance float64, options Options) (Repeat, error) {
	data, size, err := packed(scan)
	if err != nil {
		return Repeat{}, err
	}
	defer C.free(unsafe.Pointer(data))
	pixels := C.fabric_RgbSlice{data: data, size: C.size_t(size.X * size.Y)}
	boxes := boxesOf(options.Skip)

	var result C.fabric_RepeatOrProblem
	var repeat Repeat
	err = call(func(heap *C.fabric_Heap) C.fabric_TryStatus {
		return C.fabric_try_find_repeat(heap, C.int64_t(size.X), C.int64_t(size.Y),
			pixels, C.double(dotsPerInch), C.double(tolerance), boxes, C.bool(options.Uncropped),
			C.double(options.PageDotsPerInch), &result)
	}, func() error {
		value := unsafe.Pointer(&result.anon0)
		if result.kind != C.fabric_RepeatOrProblem_ok {
			return problems[*(*C.fabric_Problem)(value)]
		}
		repeat = repeatOf((*C.fabric_Repeat)(value))
		return nil
	})
	return repeat, err
}

func boxesOf(skip []Rectangle) C.fabric_RectangleSlice {
	boxes := make([]C.fabric_Rectangle, len(skip))
	for i, box := range skip {
		boxes[i] = C.fabric_Rectangle{
			left: C.int64_t(box.Left), top: C.int64_t(box.Top),
			width: C.int64_t(box.Width), height: C.int64_t(box.Height),
		}
	}
	return C.fabric_RectangleSlice{data: unsafe.SliceData(boxes), size: C.size_t(len(boxes))}
}

func repeatOf(found *C.fabric_Repeat) Repeat {
	repeat := Repeat{
		Across:      measurementOf(found.across),
		Along:       measurementOf(found.along),
		Layout:      layouts[found.layout],
		TiltDegrees: float64(found.tilt_degrees),
		Mismatch:    float64(found.mismatch),
		Doubt:       doubtOf(found.doubt),
		Cloth:       rectangleOf(found.cloth),
	}
	if found.tile.is_some {
		grid := found.tile.value.grid
		repeat.Tile = &Tile{
			Image: unpacked(found.tile.value.pixels.data, int(grid.width), int(grid.height)),
			Drop:  int(grid.drop),
			Shift: int(grid.shift),
		}
	}
	return repeat
}

func measurementOf(found C.fabric_MeasurementOrNone) *Measurement {
	if !found.is_some {
		return nil
	}
	return &Measurement{
		Step:        image.Pt(int(found.value.step.x), int(found.value.step.y)),
		Millimeters: float64(found.value.millimeters),
	}
}

func doubtOf(found C.fabric_DoubtOrNone) *Doubt {
	if !found.is_some {
		return nil
	}
	return &Doubt{
		AcrossMillimeters: sizeOf(found.value.across_millimeters),
		AlongMillimeters:  sizeOf(found.value.along_millimeters),
		Layout:            layouts[found.value.layout],
		Mismatch:          float64(found.value.mismatch),
	}
}

func rectangleOf(found C.fabric_RectangleOrNone) *Rectangle {
	if !found.is_some {
		return nil
	}
	return &Rectangle{
		Left: int(found.value.left), Top: int(found.value.top),
		Width: int(found.value.width), Height: int(found.value.height),
	}
}

func sizeOf(found C.fabric_F64OrNone) *float64 {
	if !found.is_some {
		return nil
	}
	millimeters := float64(found.value)
	return &millimeters
}

func renderPreview(tile Tile, width, height int) (*image.RGBA, error) {
	data, size, err := packed(tile.Image)
	if err != nil {
		return nil, err
	}
	defer C.free(unsafe.Pointer(data))
	if !tile.hasValidOffsets(size) {
		return nil, ErrOffset
	}
	input := C.fabric_Tile{
		grid: C.fabric_Grid{
			width: C.int64_t(size.X), height: C.int64_t(size.Y),
			drop: C.int64_t(tile.Drop), shift: C.int64_t(tile.Shift),
		},
		pixels: C.fabric_RgbList{data: data, size: C.size_t(size.X * size.Y)},
	}

	var result C.fabric_RgbListOrProblem
	var preview *image.RGBA
	err = call(func(heap *C.fabric_Heap) C.fabric_TryStatus {
		return C.fabric_try_preview(heap, &input, C.int64_t(width), C.int64_t(height), &result)
	}, func() error {
		value := unsafe.Pointer(&result.anon0)
		if result.kind != C.fabric_RgbListOrProblem_ok {
			return problems[*(*C.fabric_Problem)(value)]
		}
		preview = unpacked((*C.fabric_RgbList)(value).data, width, height)
		return nil
	})
	return preview, err
}

// call makes one call of the library, and then has read copy its result into Go's memory, since
// all that the call allocated is freed afterward. A call that stops becomes an error.
func call(run func(*C.fabric_Heap) C.fabric_TryStatus, read func() error) error {
	// The reason for a stop is kept by the thread that made the call.
	runtime.LockOSThread()
	defer runtime.UnlockOSThread()

	heap := (*C.fabric_Heap)(C.calloc(1, C.sizeof_fabric_Heap))
	if heap == nil {
		return errors.New("fabric: out of memory")
	}
	defer C.free(unsafe.Pointer(heap))
	defer C.fabric_free_heap(heap)

	if run(heap) != C.fabric_RETURNED {
		return fmt.Errorf("fabric: %s", C.GoString(C.fabric_stopped()))
	}
	return read()
}

// packed returns a picture's pixels as the library reads them, and its size. The caller frees them.
// They're in C's memory, since a lack of Go's would end the program.
func packed(picture image.Image) (data *C.fabric_Rgb, size image.Point, err error) {
	// A picture that's nil, or has fewer pixels than it says, panics when it's read.
	defer func() {
		if cause := recover(); cause != nil {
			C.free(unsafe.Pointer(data))
			data, err = nil, fmt.Errorf("%w: %v", ErrSize, cause)
		}
	}()

	bounds := picture.Bounds()
	size = bounds.Size()
	if bounds.Empty() || size.X <= 0 || size.Y <= 0 || size.X > math.MaxInt/size.Y {
		return nil, size, ErrSize
	}
	data = (*C.fabric_Rgb)(C.calloc(C.size_t(size.X*size.Y), C.sizeof_fabric_Rgb))
	if data == nil {
		return nil, size, ErrSize
	}
	pixels := unsafe.Slice(data, size.X*size.Y)
	row := image.NewRGBA(image.Rect(0, 0, size.X, 1))
	for y := range size.Y {
		draw.Draw(row, row.Rect, picture, bounds.Min.Add(image.Pt(0, y)), draw.Src)
		for x := range size.X {
			p := row.Pix[4*x:]
			pixels[y*size.X+x] = C.fabric_Rgb{red: C.uint8_t(p[0]), green: C.uint8_t(p[1]), blue: C.uint8_t(p[2])}
		}
	}
	return data, size, nil
}

// unpacked copies the library's pixels into an opaque picture.
func unpacked(pixels *C.fabric_Rgb, width, height int) *image.RGBA {
	picture := image.NewRGBA(image.Rect(0, 0, width, height))
	for i, pixel := range unsafe.Slice(pixels, width*height) {
		p := picture.Pix[4*i:]
		p[0], p[1], p[2], p[3] = uint8(pixel.red), uint8(pixel.green), uint8(pixel.blue), 255
	}
	return picture
}
