#!/bin/sh
# Runs the marking that has the most readings through $PROGRAM. It takes as long as all of
# largest.sh, so it runs beside that.
set -eu
. "$(dirname "$0")/counting.sh"

expect_each_once capacitor '??????'
