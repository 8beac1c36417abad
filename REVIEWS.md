# Reviews

## 2027-01-08, at c1f366d
One small bug, and six gaps for the owner to decide. Every case was run through the built program. The rows below go under the header `kind,marking,value,tolerance,voltage,label`.

### What I tried
- 700 random markings, each as a spare and as the original, with random options. An exact model of my own agreed on the ranges and offered spares of all 1,192 readings, and each spare that was shown had its readings from the command line. A `?` lost no reading, and 1,716 suggestions, typed back in, all had their part among their readings.
- Lists with a BOM, CR LF, lone CRs, stray quotes, unnamed columns, a repeated header, control characters or a last row short of cells. Lists that were empty, named twice, linked or piped, and a full disk for the output. 2,000 runs with junk cells or options gave no panic.
- Jumpers, exactly 10 pF, and the largest value with the widest tolerances.
- Against 2,000 marked spares, `capacitor '????'` took 4 s and `resistor '? ? ? ? ?'` 10 s. `capacitor '??????'` took 37 s for 6.4 million lines, and under 1 s with `--top 5`.
- I had no copy of the standards either, so I checked the scheme tables from memory.

### Bugs
1. **A capacitor's 010 to 090 are never read in microfarads.**
   - Input: `markings capacitor 010 50V`. Also `markings capacitor 1p0M`, with the spare `capacitor,010M 50V,,,,can`.
   - Right answer: 1 pF and 1 µF, with the spare under "Can't judge", as `1R0M 50V` is. NOTES.md says that 010 to 090 mean 1 to 9, and that a three-digit code "is also read in microfarads only if it ends in 0, 1 or 2". This one ends in 0, the program calls it a three-digit code, and it does read 100 as 10 µF. So a 1 µF can's value is missing from its readings, against rule 1.
   - It did: "1 reading", of 1 pF, and the can was offered as `Spare: 1 pF ±20%, 50 V`.
   - The tests' plain decoder leaves these out too. If that's meant, neither NOTES.md nor README.md says so.

### For the owner to decide
Each of these follows NOTES.md or README.md, but can get a wrong part offered, or a right one held back. The worst come first.

1. **A row's tolerance that differs from its marking can turn the spare into another part, with no warning.** The ticket calls such a row a mistake, but it's refused only if no rarer reading fits. Should it be refused, or go under "Can't judge"?
   - `resistor,103K,,1%,,` is a 10 kΩ ±10% part with a mistyped cell. It's offered for `resistor 104J`, which is 100 kΩ, as 103 kΩ ±1%.
   - `capacitor,104J,,1%,,` is a ±5% part. It's offered for `capacitor 104F` as 100 nF ±1%, 6.3 V.
   - The cell needn't be wrong. `resistor,18R,,0.5%,,`, for a 1.5 Ω EIA-96 part that's known to be ±0.5%, is offered for 18 Ω.
2. **A fifth band that isn't in the table leaves a capacitor's voltage unjudged.** `capacitor brown black yellow white green` is offered `capacitor,,100n,5%,6.3,`, and so is the first reading with a `?` there. The part plainly has a voltage band, and as I recall some charts give green as 500 V. Should such a spare go under "Can't judge"?
3. **A spare that suits only one reading of the original is offered under that reading.** `capacitor 104J --tolerance 20%` offers a ±20% spare under its tantalum reading, though the J more usually means ±5%. `capacitor 476J --voltage 4` offers a 4 V spare under its second reading, though its first is 6.3 V. Rules 7 and 10 hold only for one reading at a time. Should the output warn of that?
4. **A marking that's outside the schemes can have just one reading, which is wrong.** As a spare it's then offered with no doubt shown. `capacitor,1C101M,,,,`, which is how an electrolytic's part number says 100 µF at 16 V, is offered for 100 pF. `resistor,yellow violet red gold yellow,,,,`, a 4.7 kΩ part with a reliability band, is offered for 47 Ω ±5%.
5. **A row with a value is never compared with its marking,** as the ticket asks. `capacitor,107A,100uF,20%,50,` is offered for a 50 V part, though its marking says 10 V. README.md tells the user to fill in such rows once they know the part, so they'll be common.
6. **Most three-digit spares are never offered.** `resistor,472J,,,,` is only "Can't judge" for `resistor 472J`. This is the open question in NOTES.md.
