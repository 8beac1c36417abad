# Tiny Component Markings

`markings` is a command for someone who has to replace a resistor or a capacitor, and has only what's printed or banded on it to go by. It lists every value that the marking could mean, with the most commonly made first, even if some of it is unreadable. It also gives the markings to look for on a replacement, and says which of your spares will do.

## Finding a replacement
Build it with `stet release -o out/markings`. Then give it the kind of part, its marking and your list of spares:

    $ out/markings capacitor 104K --spares examples/spares.csv --top 1
    3 readings of the capacitor marked 104K (showing 1)

    1. 100 nF ±10%
       Range:       90 nF to 110 nF
       Listed in:   E6
       Read as:     104K (three-digit code)
       Look for:    104K, 100nK, brown-black-yellow-white
       Same value:  104, 100n, A5, 100nF
       Spare:       100 nF ±5%, blue tray (line 5)
       Can't judge: 100 nF, tolerance unknown, loose (line 7)

Each value that the marking could mean is called a *reading*. This marking has three, and `--top 1` shows only the first.

- **Range** gives the values that the part could really have.
- **Listed in** names the first list of common values that has it. The standard E series are built in.
- **Read as** says how the marking gives this reading.
- **Look for** gives markings that have the same value and tolerance.
- **Same value** gives markings whose tolerance you have to check some other way. If the reading has a voltage, both kinds of marking say it too.
- **Spare** is one of yours whose whole range lies within the reading's, with its line in your list.
- **Can't judge** is one that might do, but too little is known about it.

Only value, tolerance and a reading's voltage are compared, so **check a spare's power, size and dielectric yourself, and its voltage if the reading has none.**

Type bands as their colors, and a printed voltage as a second word. Put `?` for each place that you can't read, in quotes so that the shell leaves it alone:

    out/markings resistor '4?2'
    out/markings resistor yellow violet '?' gold
    out/markings capacitor '1?0' 6V

## Listing your spares
A list of spares is a CSV file with the columns kind, value and tolerance. It may also have the columns marking, voltage and label. This is the start of examples/spares.csv:

    kind,value,tolerance,label
    resistor,4.75k,1%,drawer 3
    resistor,4k7,10%,drawer 4

A value isn't a code, so 472 under value is 472 Ω. Empty rows after the header are passed over, and a mistake is reported with its line. **Don't use `"` as a ditto mark,** since CSV takes it for an opening quote. A list whose rows are joined by such marks is usually refused, but not always (see Limits).

For a reading with a voltage, a spare of a lower one isn't shown, and one whose voltage is unknown goes under "Can't judge".

### Listing a spare by its marking
Leave the value empty, and copy what's on the part under `marking`, as you'd type it on the command line. This is examples/donors.csv:

    kind,marking,value,tolerance,voltage,label
    resistor,4K7J,,,,donor A
    resistor,yellow violet red gold,,,,banded
    resistor,472J,4.7k,5%,,measured
    capacitor,2A104J,,,,green film
    capacitor,100uM 16V,,,,can
    capacitor,107A,,20%,,pulled

- The marking gives the value, and any tolerance and voltage that it has. The row's own cells supply the rest or repeat it, so the last row is 100 µF ±20% at 10 V. The options have no bearing on how it's read.
- A row that has a value is read without its marking, so give it its tolerance and voltage too.
- These are mistakes, reported with their line: a marking that has a `?` or no reading, a row whose tolerance or voltage differs from every reading, and a row with neither a value nor a marking.
- **A spare whose marking has several readings is offered only if they all suit.** If only some may, it goes under "Can't judge", as 472J does with `4.7 kΩ ±5% or 472 Ω ±5%`. That's so for most three-digit codes, and for bands that read from both ends. Once you know which part it is, fill in its value.
- Readings that the row's tolerance or voltage differs from are dropped, but never the one that the command line lists first with no options. That one keeps its own tolerance and voltage, and the row supplies what it lacks. So a resistor's 103K with 1% is `10 kΩ ±10% or 103 kΩ ±1%`.
- **A wrong cell that fits the first reading can't be caught.** A ±5% resistor marked 4K7 is taken for ±1% if its row says 1%.

## Options
    out/markings resistor 472 --tolerance 5% --spares examples/spares.csv
    out/markings resistor '4?2' --common examples/console.txt
    out/markings resistor brown black black red brown --first-band
    out/markings capacitor '?A104J' --voltage 100

- `--spares` takes a list of spares. It can be repeated.
- `--top N` prints only the first N readings.
- `--tolerance` gives the tolerance of a marking that has no letter or band for it. A missing tolerance is never guessed, so no spare qualifies until you give one. The option can also tighten the ±1% of an EIA-96 code and the ±20% of a resistor's three bands, if its whole range lies within that one, ends included. Otherwise the reading keeps its own.
- `--voltage` gives the least voltage that you need of a capacitor, such as 16, 6V3 or 1kV. Each reading takes it, unless its own is higher.
- `--first-band` says that the first color is the first band. Otherwise both directions are tried.
- `--common` takes a list of values for that kind of part, one on each line, to rank ahead of the standard E series, which are built in. It can be repeated.

The exit code is 0 if there's a reading, 1 if there's none, 2 for a wrong argument or file, and 3 if the output couldn't be written.

## The markings that it reads
| | Resistors | Capacitors |
|-|-|-|
| Digits | 472, 4701, 4R7, a plain number | 104, 4R7, 0R5, a plain number, in pF or µF |
| Letters | 4K7, 472J, 01C (EIA-96), 1M5 as milliohms too | 4n7, 100nF, 4u7F, 4m7, 0.22F, 104K, 223H, 104P, 0.1uFK, A5 (EIA-198) |
| Colors | 3 to 6 bands, or a jumper's one | 3 to 5 bands |
| Voltage | | 107A or A107 (tantalum), 2A104J, a fifth band, or a second word as in `100 6V`, which can't have a `?` |

A letter may be a voltage or a tolerance, so 476J is first 47 µF at 6.3 V, and then 47 µF ±5%. Below 10 µF the tolerance comes first. NOTES.md has the finer rules.

## Limits
These can get a wrong spare offered, or lose a right one:
- A ditto mark with words after it, such as `" but bent`, can still join rows unnoticed.
- A capacitor's fifth band gives no voltage unless it's brown, red, yellow or blue, so with any other color a 6.3 V spare may be offered.
- A spare's marking from outside the schemes may have just one reading, which is wrong. `1C101M` on an electrolytic is taken for 100 pF.
- A spare jumper with no tolerance is offered under any limit in ohms.
- Makers' letters differ, so check a voltage letter against the maker's data sheet if you can. NOTES.md lists the ones that are read.
- Polarity isn't checked.

Some markings aren't read, or are misread:
- A resistor's fifth band isn't read as a reliability or fuse mark, so **leave such a band off.** Yellow-violet-red-gold-yellow is only 47.2 Ω ±0.02%, and without its last band it's 4.7 kΩ ±5%.
- A resistor's sixth band runs from black to gray, so a marking that ends in a white one is read only from the other end.
- Four significant figures, as in 4K753 or 10K00, aren't read.
- Voltages are DC, and an AC rating such as 250VAC is refused.

The order and the suggestions may surprise you:
- Values above 1 F are in no built-in list, so even a standard one is ranked as uncommon.
- 499 kΩ is suggested as M499, and not as 499K.
- A more common value may outrank a suggested marking when you type it back in. 18R is suggested for 18 Ω, but is first the EIA-96 code of 1.5 Ω. Without `--first-band` the other direction can win too: red-black-red-brown, for 2 kΩ ±1%, is first 12 Ω ±2%.

## What's proved, and what's only tested
Each rule is about one reading at a time, and nothing proves which reading is your part. A spare that's offered under one may be wrong for another: `capacitor 104J --tolerance 20%` keeps ±5% where the J is a tolerance, but takes ±20% where it's a voltage.

### Proved
These hold for every run that finishes.
- **Readings.** The readings are exactly the parts whose marking, by the program's scheme tables, agrees with all that you could read, including any voltage word. No value is rounded, and no reading is listed twice. Each "Read as" marking agrees with what you could read, and gives its reading once your options are applied.
- **Question marks.** Putting `?` in a place loses no reading, and adds only readings that some symbol there would give.
- **Direction.** Bands are read from both ends, unless you say which is first. Printed characters are read only as given.
- **`--tolerance`** never replaces a tolerance that a reading has from a letter or a band. It replaces one that the scheme implies, such as EIA-96's ±1%, exactly when your range lies within that one. So it never gets a spare picked that the reading's own tolerance rules out, except for a jumper, whose marking doesn't say how many ohms it may have.
- **`--voltage`** can raise a reading's voltage, but never lowers it. A spare that's picked is rated for at least your voltage and the reading's own.
- **Numbers.** A value, tolerance or voltage that's accepted is taken exactly as it's written, with its prefix and its signs.
- **Lists of common values.** An accepted list has the value of every line that isn't blank or a comment, and no other. If a list is refused for a bad value, the line that's named is one that couldn't be read.
- **Lists of spares.** In an accepted list, each row after the header that isn't empty is one spare, with that row's kind and label.
  - If the row has a value, its marking is ignored. The spare has the row's value and tolerance, and a capacitor has the row's voltage. A jumper is exactly 0 Ω unless its tolerance is in ohms.
  - Otherwise its marking has no `?`, and is read with no options. The row's tolerance and voltage agree with some reading. The spare keeps just those readings and the first, and the cells only fill in what a reading lacks. So whatever they say, it's never picked where the first reading's own value, tolerance or voltage rules it out.
- **Picking a spare.** A spare is picked exactly when it's of the same kind, both tolerances are known, and its whole range lies within the reading's. If the reading has a voltage, the spare's must also be known and at least as high. A spare with several readings has to pass with each of them. A range holds exactly the values that its tolerance allows.
- **"Can't judge".** A spare always goes there if only its unknown voltage holds it back, or if it passes with just some of its readings. It never goes there if its voltage is sure to be too low.
- **Ranking** keeps every reading, orders them by the first list that has each value, and leaves ties in their order.

### Checked on every call
Each suggested marking is read back, and is left out unless its most usual meaning has exactly the reading's value and voltage, and under "Look for" its tolerance. It's proved that no suggestion gets round this check. "Most usual" means the first reading before ranking, with bands read from their first. The marking may have other meanings too, and ranking may put one of those first (see Limits).

### Only tested
- **The scheme tables** are only tested to have every shape of marking and the right meanings, including which tolerance codes go with which sizes, and what voltage each letter, code and band gives. A separate, plain decoder has to give the same readings, no more and no fewer, for short markings, each shape of number and each band color. It was written without a copy of the standards, so a code could be wrong or missing in both.
- **Suggestions and order.** Tests check that a part gets the suggestions that it should, which meaning is the most usual, and what's in the E series.
- **Spellings.** Tests check which spellings of a value, a tolerance or a voltage are accepted, and which are refused.
- **Refusing a list.** Tests check that a good list of spares is accepted, and that one is refused if a row has the wrong number of cells, or if lone ditto marks join its rows. The proofs count rows as CSV does.
- **Line numbers** are only tested in a list of spares, and in a list that isn't UTF-8.
- **Showing spares.** Tests check which other spares go under "Can't judge", the order of a spare's readings, and that its first is the one that the command line lists first.
- **The command itself** is only tested. It turns the command line or a marking cell into a marking and its voltage word, passes the files and options to the proved code, and prints the results.

## Working on it
Run `stet prove --thorough` and `stet test --thorough --scripts` before a change lands. The code is in src/:
- main.stet reads the command line, lookup.stet ranks what readings.stet finds, and report.stet prints it.
- resistor_schemes.stet and capacitor_schemes.stet list the forms of marking, mostly in the short language of templates.stet. layout.stet and layout/ read and write one form.
- spares_csv.stet reads a list of spares, with ditto.stet and spare_marking.stet, and spares.stet judges them by the rule in part.stet.
- model.tests is the plain decoder, and main_*.tests run the whole command.
