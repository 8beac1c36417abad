#!/bin/sh
# Runs a long list of spares that are given by their markings through $PROGRAM.
set -eu
. "$(dirname "$0")/counting.sh"

# For 2A104K the first two suit, the next two don't, and the last may.
awk 'BEGIN {
  split("2A104J|100nK 250V|1H104J|107A|104K", markings, "|")
  print "kind,marking,value,tolerance"
  for (row = 0; row < 100000; row++) print "capacitor," markings[row % 5 + 1] ",,"
}' > spares.csv
"$PROGRAM" capacitor 2A104K --spares spares.csv > out
expect_count 60000 '(line '
expect_count 20000 'Spare: *100 nF ±5%, 100 V (line'
expect_count 20000 'Spare: *100 nF ±10%, 250 V (line'
expect_count 20000 "Can't judge: 100 nF ±10% or 104 pF ±10% or 104 µF ±10% (line"
