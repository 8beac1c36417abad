# Reviews

## 2027-01-08, at c1f366d
One small bug, and six gaps for the owner to decide. Every case was run through the built program. The rows below go under the header `kind,marking,value,tolerance,voltage,label`.

### What I tried
- 700 random markings, each as a spare and as the original, with random options. An exact model of my own agreed on the ranges and offered spares of all 1,192 readings, and each spare that was shown had its readings from the command line. A `?` lost no reading, and 1,716 suggestions, typed back in, all had their part among their readings.
- Lists with a BOM, CR LF, lone CRs, stray quotes, unnamed columns, a repeated header, control characters or a last row short of cells. Lists that were empty, named twice, linked or piped, and a full disk for the output. 2,000 runs with junk cells or options gave no panic.
- Jumpers, exactly 10 pF, and the largest value with the widest tolerances.
- Against 2,000 marked spares, `capacitor '????'` took 4 s and `resistor '? ? ? ? ?'` 10 s. `capacitor '??????'` took 37 s for 6.4 million lines, and under 1 s with `--top 5`.
- I had no copy of the standards either, so I checked the scheme tables from memory.

### Bugs
1. **A capacitor's 010 to 090 are never read in microfarads.**
   - Input: `markings capacitor 010 50V`. Also `markings capacitor 1p0M`, with the spare `capacitor,010M 50V,,,,can`.
   - Right answer: 1 pF and 1 µF, with the spare under "Can't judge", as `1R0M 50V` is. NOTES.md says that 010 to 090 mean 1 to 9, and that a three-digit code "is also read in microfarads only if it ends in 0, 1 or 2". This one ends in 0, the program calls it a three-digit code, and it does read 100 as 10 µF. So a 1 µF can's value is missing from its readings, against rule 1.
   - It did: "1 reading", of 1 pF, and the can was offered as `Spare: 1 pF ±20%, 50 V`.
   - The tests' plain decoder leaves these out too. If that's meant, neither NOTES.md nor README.md says so.

### For the owner to decide
Each of these follows NOTES.md or README.md, but can get a wrong part offered, or a right one held back. The worst come first.

1. **A row's tolerance that differs from its marking can turn the spare into another part, with no warning.** The ticket calls such a row a mistake, but it's refused only if no rarer reading fits. Should it be refused, or go under "Can't judge"?
   - `resistor,103K,,1%,,` is a 10 kΩ ±10% part with a mistyped cell. It's offered for `resistor 104J`, which is 100 kΩ, as 103 kΩ ±1%.
   - `capacitor,104J,,1%,,` is a ±5% part. It's offered for `capacitor 104F` as 100 nF ±1%, 6.3 V.
   - The cell needn't be wrong. `resistor,18R,,0.5%,,`, for a 1.5 Ω EIA-96 part that's known to be ±0.5%, is offered for 18 Ω.
2. **A fifth band that isn't in the table leaves a capacitor's voltage unjudged.** `capacitor brown black yellow white green` is offered `capacitor,,100n,5%,6.3,`, and so is the first reading with a `?` there. The part plainly has a voltage band, and as I recall some charts give green as 500 V. Should such a spare go under "Can't judge"?
3. **A spare that suits only one reading of the original is offered under that reading.** `capacitor 104J --tolerance 20%` offers a ±20% spare under its tantalum reading, though the J more usually means ±5%. `capacitor 476J --voltage 4` offers a 4 V spare under its second reading, though its first is 6.3 V. Rules 7 and 10 hold only for one reading at a time. Should the output warn of that?
4. **A marking that's outside the schemes can have just one reading, which is wrong.** As a spare it's then offered with no doubt shown. `capacitor,1C101M,,,,`, which is how an electrolytic's part number says 100 µF at 16 V, is offered for 100 pF. `resistor,yellow violet red gold yellow,,,,`, a 4.7 kΩ part with a reliability band, is offered for 47 Ω ±5%.
5. **A row with a value is never compared with its marking,** as the ticket asks. `capacitor,107A,100uF,20%,50,` is offered for a 50 V part, though its marking says 10 V. README.md tells the user to fill in such rows once they know the part, so they'll be common.
6. **Most three-digit spares are never offered.** `resistor,472J,,,,` is only "Can't judge" for `resistor 472J`. This is the open question in NOTES.md.

## 2027-01-08, a second review, at d532b96
One small bug in ranking, and seven more gaps for the owner to decide. I looked where the first review didn't, and its findings still stand, since the code hasn't changed. Every case was run through the built program, and the rows go under the same header as above.

### What I tried
- **Ranking.** 706 markings with `?` in them, with up to three `--common` lists and a random `--top`. My own E series and sort gave the same order and the same "Listed in". I took the order of tied schemes from the program.
- **Old lists.** The same markings against random lists of spares with values, some with junk in a marking column. The output was the same as that of fa15332, from before the last ticket. The 38 cases that the tickets have given all still pass.
- **Known answers.** 13,378 spellings of known values, with each prefix and each position of the point. All were read as their value, except an m or an F and one digit, which NOTES.md leaves to EIA-198. With a tolerance letter, as in `m1M`, that has no reading at all.
- **Missing suggestions.** For 23,000 readings of standard values, I listed the schemes that read a part but suggest nothing for it. A sample of each sort followed NOTES.md.
- **Line numbers.** 2,000 lists with quoted line breaks, blank rows and bad rows all named the right lines. A list that was cut short at each byte offered no wrong spare.
- **Sizes and odd arguments.** A million common values took 1.4 s, and `capacitor '??????' --top 1` used 163 MB. A value of ten million digits, 100,000 `?`, a huge `--top`, odd file names and a closed output gave no panic.
- What I say below about real parts is from memory.

### Bugs
1. **A standard value above 1 F is ranked as if it were in no list.**
   - Input: `markings capacitor '4.?F' 2.7V`, for a worn supercapacitor.
   - Right answer: 4.3 F and 4.7 F come ahead of the values that are in no series. NOTES.md puts "E24 at a rare size" before "values that are in no list", and gives it no upper end. 1 F is ranked that way.
   - It did: 4.7 F is 28th, behind 4.1 F and 4.6 F, and is "Listed in: no list of common values". It says the same of 1.5 F and 10 F. No reading is lost.
   - A test expects the rare sizes to end at 1 F. If that's meant, neither NOTES.md nor README.md says so.

### For the owner to decide
The worst come first.

1. **A `?` in a voltage code can give one sure reading whose voltage is far too low.** Only the ticket's 16 codes are tried, and 2H (500 V) and 3D (2 kV) aren't among them. `capacitor 2H104K` answers "Put ? for any place in doubt". Then `'?H104K'` has "1 reading", of 50 V, and offers `capacitor,,100n,5%,50,`. Likewise `'3?102K'` is only 1000 V. Should there be more codes, or a warning?
2. **The F of `4u7F` is only ever ±1%, and never farads.** So the spare `capacitor,4u7F,,,,` is offered for `capacitor 4u7J` as ±1%, and a tolerance cell of 20% gets it refused. Yet the marking `4.7uF` has both meanings, and goes under "Can't judge", and in a value cell the F of `4u7F` is farads. Should the marking have both too?
3. **Two ditto marks in a list lose a spare, with no warning.** With the row `resistor,,2k,1%,,"` and then `resistor,,4k7,1%,,"`, `resistor 4K7J` says "none qualifies". That's valid CSV, in which the second line is the first one's label, but someone who typed it would expect rules 6 and 8 to cover it. Should a label that has a line break and looks like a row be refused?
4. **A jumper of unknown resistance beats one that's rated.** `resistor 000 --tolerance 1m` offers `resistor,000,,,,`, which may well be 50 mΩ, and rightly hides `resistor,,0,5m,,`. With no `--tolerance`, the first is offered and the rated one is "Can't judge". NOTES.md takes a plain jumper for exactly 0 Ω, though README.md says that a missing tolerance is never guessed. Should it be "Can't judge" once the user gives a limit in ohms?
5. **A tighter `--tolerance` is dropped without a word.** `resistor 4K7K --tolerance 1%` offers a ±10% spare. That follows README.md, but `--voltage` does state a need, so a user may expect the same here. Should the output say that the option wasn't used?
6. **A white sixth band turns a resistor round.** `resistor yellow violet black brown brown white` has one reading, 911 Ω ±0.1% from the other end, while with a `?` there it's first 4.7 kΩ ±1%. NOTES.md says that a temperature band is accepted, and doesn't say that it has to be black to gray. The standard has no white one, but some charts do.
7. **499 kΩ is suggested as M499, and never as 499K,** because the program takes 499K's most usual meaning to be 49 GΩ ±10%, though it ranks that last. See `resistor 4993`, or `resistor 4753` for 475K. So the marking that such a part really has is missing from "Same value".
