package main

import (
	"os/exec"
	"path/filepath"
	"strings"
	"testing"
)

func TestBadCommandLinesExitWithTheirOwnCodes(t *testing.T) {
	program := filepath.Join(t.TempDir(), "swatch")
	if output, err := exec.Command("go", "build", "-o", program, ".").CombinedOutput(); err != nil {
		t.Fatalf("%v: %s", err, output)
	}
	refusal := func(arguments string) (code int, message string) {
		var stderr strings.Builder
		command := exec.Command(program, strings.Fields(arguments)...)
		command.Stderr = &stderr
		if stdout, _ := command.Output(); len(stdout) > 0 {
			t.Errorf("%q printed %q", arguments, stdout)
		}
		return command.ProcessState.ExitCode(), stderr.String()
	}

	for _, arguments := range []string{"-sample", "a.png", "-dpi 300", "-dpi 300 -sample a.png", "-dpi 300 a.png b.png"} {
		if code, message := refusal(arguments); code != 2 || !strings.HasPrefix(message, "usage: swatch -dpi N") {
			t.Errorf("%q gave %d and %q", arguments, code, message)
		}
	}
	want := "swatch: the sample is drawn at 1 to 1200 dots per inch\n"
	if code, message := refusal("-dpi 1201 -sample"); code != 1 || message != want {
		t.Errorf("a sample at 1201 dpi gave %d and %q", code, message)
	}
}
