#!/bin/sh
# Builds the library for Go, and runs the Go package's tests.
set -e

stet build fairloads.stet --lib c -o hosts/go/lib
cd hosts/go
go vet ./...
go test -count=1 ./...
