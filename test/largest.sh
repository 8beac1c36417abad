#!/bin/sh
# Runs the markings that have the most readings, and a long list of spares, through $PROGRAM.
set -eu

expect_count() {
  count=$(grep -c -- "$2" out || true)
  [ "$count" = "$1" ] || { echo "expected $1 lines with '$2', but got $count"; exit 1; }
}

# Six bands give 900 figures, 13 multipliers and 10 tolerances.
"$PROGRAM" resistor '? ? ? ? ? ?' > out
expect_count 117000 '^[0-9]*\. '

# The program prints as many readings as it announces, and none of them twice.
for kind in resistor capacitor; do
  for marking in '?????' '??????' '???????' '????????' '??????????'; do
    "$PROGRAM" $kind "$marking" > out
    announced=$(head -n 1 out | cut -d ' ' -f 1 | tr -d ,)
    expect_count "$announced" '^[0-9]*\. '
    sed -n 's/^[0-9]*\. //p' out | LC_ALL=C sort | uniq -d > repeated
    [ ! -s repeated ] || { echo "$kind $marking repeats $(head -n 1 repeated)"; exit 1; }
  done
done

# 4.7 kΩ ±5% runs from 4465 to 4935 Ω, so the 1% spares that fit are from 4511 to 4886 Ω.
awk 'BEGIN {
  print "kind,value,tolerance"
  for (ohms = 1; ohms <= 100000; ohms++) print "resistor," ohms ",1%"
}' > spares.csv
"$PROGRAM" resistor 472J --spares spares.csv --top 1 > out
expect_count 376 'Spare:'
expect_count 1 'Spare: *4.511 kΩ'
expect_count 1 'Spare: *4.886 kΩ'

# Each value and tolerance of five bands comes with four voltages, or none.
"$PROGRAM" capacitor '? ? ? ? ?' > out
expect_count $((5225 * 5)) '^[0-9]*\. '

# Of 100,000 spares, one for each tenth of a volt, all but the 999 below 100 V are offered.
awk 'BEGIN {
  print "kind,value,tolerance,voltage"
  for (tenths = 1; tenths <= 100000; tenths++) print "capacitor,100n,5%," int(tenths / 10) "V" tenths % 10
}' > spares.csv
"$PROGRAM" capacitor 2A104J --voltage 50 --spares spares.csv > out
expect_count 99001 'Spare:'
expect_count 1 'Spare: .*, 100 V'
expect_count 0 ', 99\.9 V'
