// Swatch is a small caller of the library. It prints the repeat of a scanned swatch, and can save
// its tile and a preview.
package main

import (
	"errors"
	"flag"
	"fmt"
	"image"
	_ "image/jpeg"
	"image/png"
	"io"
	"math"
	"os"
	"strconv"
	"strings"

	"fabric"
	"fabric/internal/sample"
)

type options struct {
	dpi, tolerance      float64
	sample              bool
	scan, tile, preview string
	// The boxes, the page scale and whether the scan is uncropped go to the library as they are.
	fabric.Options
}

func main() {
	var o options
	flag.Float64Var(&o.dpi, "dpi", 0, "the scan's dots per inch (required)")
	flag.Float64Var(&o.PageDotsPerInch, "page", 0, "give the steps, tile and preview at this many dots per inch, up to the scan's")
	flag.Float64Var(&o.tolerance, "tolerance", fabric.UsualTolerance, "how much repeats may differ, between 0 and 1")
	flag.BoolVar(&o.sample, "sample", false, "measure a built-in sample in place of a file")
	flag.BoolVar(&o.Uncropped, "uncropped", false, "find the swatch, and leave out the lid and any selvedge")
	flag.Func("skip", "leave out the box at `LEFT,TOP,WIDTH,HEIGHT`, in pixels (any number of times)", o.addBox)
	flag.StringVar(&o.tile, "tile", "", "save the tile as this PNG `file`")
	flag.StringVar(&o.preview, "preview", "", "save a preview of as much cloth as the scan as this PNG `file`")
	flag.Usage = func() {
		fmt.Fprintln(os.Stderr, "usage: swatch -dpi N [flags] SCAN\nSCAN is a PNG or JPEG file.")
		flag.PrintDefaults()
	}
	flag.Parse()
	o.scan = flag.Arg(0)
	if o.dpi == 0 || flag.NArg() > 1 || o.sample == (flag.NArg() == 1) {
		flag.Usage()
		os.Exit(2)
	}
	if err := run(o, os.Stdout); err != nil {
		fmt.Fprintln(os.Stderr, "swatch:", err)
		os.Exit(1)
	}
}

func (o *options) addBox(text string) error {
	fields := strings.Split(text, ",")
	if len(fields) != 4 {
		return errors.New("a box is LEFT,TOP,WIDTH,HEIGHT")
	}
	var box fabric.Rectangle
	for i, side := range []*int{&box.Left, &box.Top, &box.Width, &box.Height} {
		number, err := strconv.Atoi(strings.TrimSpace(fields[i]))
		if err != nil {
			return fmt.Errorf("%q isn't a whole number of pixels", fields[i])
		}
		*side = number
	}
	o.Skip = append(o.Skip, box)
	return nil
}

func run(o options, out io.Writer) error {
	scan, err := load(o)
	if err != nil {
		return err
	}
	repeat, err := fabric.FindWith(scan, o.dpi, o.tolerance, o.Options)
	if err != nil {
		return err
	}
	printRepeat(o, repeat, out)
	return savePictures(o, repeat.Tile, scan.Bounds().Size())
}

func printRepeat(o options, repeat fabric.Repeat, out io.Writer) {
	fmt.Fprintln(out, "layout:", repeat.Layout)
	fmt.Fprintln(out, "across:", describe(repeat.Across, repeat.Layout))
	fmt.Fprintln(out, "along: ", describe(repeat.Along, repeat.Layout))
	if doubt := repeat.Doubt; doubt != nil {
		fmt.Fprintf(out, "doubt:  %s x %s mm, %s, at a tolerance of %v\n",
			sizeOrDash(doubt.AcrossMillimeters), sizeOrDash(doubt.AlongMillimeters), doubt.Layout, 2*o.tolerance)
	}
	if o.Uncropped || len(o.Skip) > 0 {
		fmt.Fprintln(out, "cloth: ", describeCloth(repeat.Cloth, o.dpi))
	}
}

// savePictures saves the tile and the preview, if they were asked for.
func savePictures(o options, tile *fabric.Tile, scanSize image.Point) error {
	if o.tile == "" && o.preview == "" {
		return nil
	}
	if tile == nil {
		return errors.New("no repeat was found, so there's no tile to save")
	}
	if o.tile != "" {
		if err := save(o.tile, tile.Image); err != nil {
			return err
		}
	}
	if o.preview == "" {
		return nil
	}
	preview, err := tile.Preview(o.onPage(scanSize.X), o.onPage(scanSize.Y))
	if err != nil {
		return err
	}
	return save(o.preview, preview)
}

// onPage returns how many of the page's pixels cover as much cloth as these of the scan's.
func (o options) onPage(pixels int) int {
	if o.PageDotsPerInch == 0 {
		return pixels
	}
	return max(1, int(math.Round(float64(pixels)*(o.PageDotsPerInch/o.dpi))))
}

func describe(m *fabric.Measurement, layout fabric.Layout) string {
	switch {
	case m != nil:
		return fmt.Sprintf("%.1f mm, a step of %v pixels", m.Millimeters, m.Step)
	case layout == fabric.Stripes:
		return "no repeat to match"
	default:
		return "not measured: the scan shows under two repeats, or they differ too much"
	}
}

func describeCloth(cloth *fabric.Rectangle, dpi float64) string {
	if cloth == nil {
		return "none"
	}
	return fmt.Sprintf("%.1f x %.1f mm, at (%d,%d)",
		float64(cloth.Width)*25.4/dpi, float64(cloth.Height)*25.4/dpi, cloth.Left, cloth.Top)
}

func sizeOrDash(millimeters *float64) string {
	if millimeters == nil {
		return "-"
	}
	return fmt.Sprintf("%.1f", *millimeters)
}

func load(o options) (image.Image, error) {
	if o.sample {
		if !(1 <= o.dpi && o.dpi <= 1200) {
			return nil, errors.New("the sample is drawn at 1 to 1200 dots per inch")
		}
		swatch := sample.Swatch{
			Width: 210, Height: 297, RepeatWidth: 48, RepeatHeight: 64, Drop: 0.5,
			DotsPerInch: o.dpi, TiltDegrees: 2, Flaws: 1,
		}
		if o.Uncropped {
			swatch.Margin = 40
		}
		return swatch.Scan(), nil
	}
	file, err := os.Open(o.scan)
	if err != nil {
		return nil, err
	}
	defer file.Close()
	scan, _, err := image.Decode(file)
	if err != nil {
		return nil, fmt.Errorf("%s: %w", o.scan, err)
	}
	return scan, nil
}

func save(path string, picture image.Image) error {
	file, err := os.Create(path)
	if err != nil {
		return err
	}
	return errors.Join(png.Encode(file, picture), file.Close())
}
