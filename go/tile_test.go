package fabric

import (
	"bytes"
	"errors"
	"image"
	"testing"
)

// numbered returns a 2 by 3 gray picture of the numbers 0 to 5, whose corner isn't the origin.
func numbered() image.Image {
	picture := image.NewGray(image.Rect(7, 7, 9, 10))
	copy(picture.Pix, []byte{0, 1, 2, 3, 4, 5})
	return picture
}

func TestPreviewDropsEachColumn(t *testing.T) {
	preview, err := Tile{Image: numbered(), Drop: 1}.Preview(5, 2)
	if err != nil {
		t.Fatal(err)
	}
	var want []byte
	for _, gray := range []byte{0, 1, 4, 5, 2, 2, 3, 0, 1, 4} {
		want = append(want, gray, gray, gray, 255)
	}
	if preview.Rect != image.Rect(0, 0, 5, 2) || !bytes.Equal(preview.Pix, want) {
		t.Errorf("got %v %v", preview.Rect, preview.Pix)
	}
}

func TestPreviewRefusesBadInput(t *testing.T) {
	for name, c := range map[string]struct {
		tile Tile
		side int
		want error
	}{
		"no image":       {Tile{}, 5, ErrSize},
		"no size":        {Tile{Image: numbered()}, 0, ErrSize},
		"overflow":       {Tile{Image: numbered()}, 1 << 40, ErrSize},
		"long drop":      {Tile{Image: numbered(), Drop: 3}, 5, ErrOffset},
		"negative shift": {Tile{Image: numbered(), Shift: -1}, 5, ErrOffset},
		"both offsets":   {Tile{Image: numbered(), Drop: 1, Shift: 1}, 5, ErrOffset},
	} {
		if _, err := c.tile.Preview(c.side, c.side); !errors.Is(err, c.want) {
			t.Errorf("%s: got %v", name, err)
		}
	}
}

func TestPreviewTooLargeForMemoryIsAnError(t *testing.T) {
	if _, err := (Tile{Image: numbered()}).Preview(1<<26, 1<<26); err == nil {
		t.Error("got no error")
	}
}
