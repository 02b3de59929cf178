#!/bin/sh
# Compares the built program, $PROGRAM, with a plain search on bays of 18 to 22 containers.
set -eu
export GOCACHE="$PWD/go-cache"
cd "$(dirname "$0")/.."
go run ./test/plain_search
