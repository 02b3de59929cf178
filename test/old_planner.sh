#!/bin/sh
# Compares the built program, $PROGRAM, with the old planner on tight bays, against the clock.
set -eu
export GOCACHE="$PWD/go-cache"
cd "$(dirname "$0")/.."
go run ./test/old_planner
