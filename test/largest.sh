#!/bin/sh
# Runs markings that have very many readings, and a long list of spares, through $PROGRAM.
set -eu
. "$(dirname "$0")/counting.sh"

# Six bands give 900 figures, 13 multipliers and 10 tolerances.
"$PROGRAM" resistor '? ? ? ? ? ?' > out
expect_count 117000 '^[0-9]*\. '

expect_each_once resistor '??????'
for kind in resistor capacitor; do
  for marking in '?????' '???????' '????????' '??????????'; do
    expect_each_once $kind "$marking"
  done
done

# 4.7 kΩ ±5% runs from 4465 to 4935 Ω, so the 1% spares that fit are from 4511 to 4886 Ω.
awk 'BEGIN {
  print "kind,value,tolerance"
  for (ohms = 1; ohms <= 100000; ohms++) print "resistor," ohms ",1%"
}' > spares.csv
"$PROGRAM" resistor 472J --spares spares.csv --top 1 > out
expect_count 376 'Spare:'
expect_count 1 'Spare: *4.511 kΩ'
expect_count 1 'Spare: *4.886 kΩ'

# Each value and tolerance of five bands comes with four voltages, or none.
"$PROGRAM" capacitor '? ? ? ? ?' > out
expect_count $((5225 * 5)) '^[0-9]*\. '

# Of 100,000 spares, one for each tenth of a volt, all but the 999 below 100 V are offered.
awk 'BEGIN {
  print "kind,value,tolerance,voltage"
  for (tenths = 1; tenths <= 100000; tenths++) print "capacitor,100n,5%," int(tenths / 10) "V" tenths % 10
}' > spares.csv
"$PROGRAM" capacitor 2A104J --voltage 50 --spares spares.csv > out
expect_count 99001 'Spare:'
expect_count 1 'Spare: .*, 100 V'
expect_count 0 ', 99\.9 V'
