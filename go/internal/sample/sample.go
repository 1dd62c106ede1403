// Package sample draws scans of a flowered cloth whose repeat is known, for the demo and the tests.
package sample

import (
	"image"
	"image/color"
	"math"
	"math/rand"
)

// A Swatch describes a piece of cloth and how it's scanned. Its lengths are in millimeters.
type Swatch struct {
	Width, Height             float64
	RepeatWidth, RepeatHeight float64
	Drop                      float64 // as a share of RepeatHeight
	DotsPerInch               float64
	TiltDegrees               float64
	// Margin is how much of the scanner's lid shows on each side. With 0, the cloth fills the scan.
	Margin float64
	// Flaws scales the threads, noise, uneven light and waviness. A fair scan has 1.
	Flaws float64
	Seed  int64
}

// A flower's center is given as shares of the repeat.
type flower struct {
	u, v, radius, petals, turn float64
	color                      [3]float64
}

var (
	ground  = [3]float64{228, 214, 184}
	lid     = [3]float64{60, 62, 66}
	heart   = [3]float64{222, 160, 40}
	palette = [][3]float64{{150, 30, 44}, {32, 52, 104}, {44, 104, 84}}
)

// Scan draws the swatch.
func (s Swatch) Scan() *image.RGBA {
	random := rand.New(rand.NewSource(s.Seed))
	flowers := s.flowers(random)
	pixel := 25.4 / s.DotsPerInch
	sin, cos := math.Sincos(s.TiltDegrees * math.Pi / 180)
	scan := image.NewRGBA(image.Rect(0, 0, int(s.Width/pixel), int(s.Height/pixel)))
	for row := range scan.Rect.Dy() {
		for column := range scan.Rect.Dx() {
			px, py := float64(column)*pixel, float64(row)*pixel
			x := px*cos + py*sin + s.Flaws*0.08*math.Sin(py/11)
			y := py*cos - px*sin + s.Flaws*0.08*math.Sin(px/13)

			// A pixel that's wider than a thread averages it away.
			threads := 0.2 * math.Exp(-10*pixel*pixel) * math.Sin(x*9.1) * math.Sin(y*8.3)
			tone := s.colorAt(flowers, x, y, pixel)
			if s.Margin > 0 && !s.isCloth(px, py, sin, cos) {
				tone, threads = lid, 0
			}
			light := 1 + s.Flaws*(threads+0.08*(px/s.Width-py/s.Height))
			var levels [3]uint8
			for i, level := range tone {
				levels[i] = uint8(min(max(level*light+s.Flaws*5*random.NormFloat64(), 0), 255))
			}
			scan.SetRGBA(column, row, color.RGBA{levels[0], levels[1], levels[2], 255})
		}
	}
	return scan
}

// isCloth returns whether a point of the scan is on the swatch, which is tilted about its middle.
func (s Swatch) isCloth(x, y, sin, cos float64) bool {
	x, y = x-s.Width/2, y-s.Height/2
	return math.Abs(x*cos+y*sin) < s.Width/2-s.Margin && math.Abs(y*cos-x*sin) < s.Height/2-s.Margin
}

// flowers places one flower of each color, on a diagonal so that they seldom overlap.
func (s Swatch) flowers(random *rand.Rand) []flower {
	u, v := random.Float64(), random.Float64()
	var flowers []flower
	for i, ink := range palette {
		n := float64(i)
		flowers = append(flowers, flower{
			u: u + 0.3*n, v: v + 0.38*n*n,
			radius: (0.3 - 0.07*n) * min(s.RepeatWidth, s.RepeatHeight),
			petals: float64(5 + random.Intn(4)), turn: 7 * random.Float64(), color: ink,
		})
	}
	return flowers
}

func (s Swatch) colorAt(flowers []flower, x, y, pixel float64) [3]float64 {
	tone := ground
	paint := func(ink [3]float64, depth float64) {
		cover := min(max(depth/pixel+0.5, 0), 1)
		for i := range tone {
			tone[i] += cover * (ink[i] - tone[i])
		}
	}
	for _, f := range flowers {
		column := math.Round(x/s.RepeatWidth - f.u)
		row := y/s.RepeatHeight - f.v - column*s.Drop
		dx, dy := x-(column+f.u)*s.RepeatWidth, (row-math.Round(row))*s.RepeatHeight
		if distance := math.Sqrt(dx*dx + dy*dy); distance < f.radius+pixel {
			edge := 0.55 + 0.45*math.Abs(math.Cos(f.petals*math.Atan2(dy, dx)/2+f.turn))
			paint(f.color, edge*f.radius-distance)
			paint(heart, 0.22*f.radius-distance)
		}
	}
	return tone
}
