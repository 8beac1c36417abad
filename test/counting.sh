# Helpers for the scripts that count what $PROGRAM prints.

expect_count() {
  count=$(grep -c -- "$2" out || true)
  [ "$count" = "$1" ] || { echo "expected $1 lines with '$2', but got $count"; exit 1; }
}

# The program prints as many readings as it announces, and none of them twice.
expect_each_once() {
  "$PROGRAM" "$1" "$2" > out
  announced=$(head -n 1 out | cut -d ' ' -f 1 | tr -d ,)
  expect_count "$announced" '^[0-9]*\. '
  sed -n 's/^[0-9]*\. //p' out | LC_ALL=C sort | uniq -d > repeated
  [ ! -s repeated ] || { echo "$1 $2 repeats $(head -n 1 repeated)"; exit 1; }
}
