# Tiny Component Markings

`markings` lists every reading of a resistor's or a capacitor's marking, with the most commonly made values first. It writes the markings to look for on a replacement, and checks your spares.

## Running it
Build it with `stet release -o out/markings`. Then:

    $ out/markings capacitor 104K --spares examples/spares.csv --top 1
    3 readings of the capacitor marked 104K (showing 1)

    1. 100 nF ±10%
       Range:       90 nF to 110 nF
       Listed in:   E6
       Read as:     104K (three-digit code)
       Look for:    104K, 100nK, brown-black-yellow-white
       Same value:  104, 100n, A5, 100nF
       Spare:       100 nF ±5%, blue tray (line 5)
       Can't judge: 100 nF, tolerance unknown, loose (line 7)

"Look for" markings have the same value and tolerance. With "Same value" ones, check the tolerance some other way. Only value and tolerance are compared, so **check a spare's voltage, power, size and dielectric yourself.**

Put `?` for each place that you can't read, in quotes so that the shell leaves it alone:

    out/markings resistor '4?2' --common examples/console.txt
    out/markings resistor yellow violet '?' gold
    out/markings resistor brown black black red brown --first-band
    out/markings resistor 472 --tolerance 5% --spares examples/spares.csv

- `--first-band` says that the first color is the first band. Otherwise both directions are tried.
- `--tolerance` gives the tolerance of a marking that has no letter or band for it.
- `--spares` takes a CSV file with the columns kind, value, tolerance and, if you like, label. Write values and not codes: 472 there is 472 Ω.
- `--common` takes a list of values for that kind of part, one on each line, to rank ahead of the standard E series. It can be repeated.
- `--top N` prints only the first N readings.

The exit code is 0 if there's a reading, 1 if there's none, 2 for a wrong argument or file, and 3 if the output couldn't be written.

| | Resistors | Capacitors |
|-|-|-|
| Digits | 472, 4701, 4R7, a plain number | 104, 4R7, a plain number, in pF or µF |
| Letters | 4K7, 472J, 01C (EIA-96), 1M5 as milliohms too | 4n7, 100nF, 104K, A5 (EIA-198) |
| Colors | 3 to 6 bands, or a jumper's one | 3 to 5 bands |

## What's proved, and what's only tested
Proved:
- Given a reading and the parsed spares, a spare is picked if and only if it's of the same kind, both tolerances are known, and every value that it could have is one that the original could have had.
- A part's range holds exactly the values that its tolerance allows.
- Scaling a number by a power of ten, which is how values are converted, is exact or gives no answer.
- Ranking keeps every reading, and orders them by the first list that has each value.

Checked on every call: a marking to look for is read back by its own scheme, and is left out unless it gives exactly the part's value, and under "Look for" its tolerance.

Only tested:
- That the schemes and series follow the standards, that `?` gives every reading that some symbol there would, and that bands are read from both ends. Readings and written markings are compared with a separate, plain decoder.
- Parsing the command line and the lists, reporting a bad line, and printing the results.
