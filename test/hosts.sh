#!/bin/sh
# Builds the library for Go, and runs the Go tests. It starts in the package's folder.
set -e

stet build --lib c fabric.stet -o go/lib
cd go
go vet ./...
go test -count=1 ./...
