# Notes

## Rules that must always hold
1. If my part is marked in one of the schemes, then whatever the unreadable places really say, my part's value and voltage are among the readings, and every reading agrees with what I could read.
2. Bands are read from both ends, unless I say which band is first.
3. A marking that I'm told to look for most usually means exactly my part's value, any voltage that it has, and under "Look for" its tolerance. Nothing is rounded.
4. A spare is offered if and only if every value that it could have is one that the original could have had and, where the reading has a voltage, the spare's is known and at least as high.
5. More common values come first, and ranking never hides a reading.
6. Nothing in my lists is skipped or rounded. Every spare in every list is checked, only a row with nothing in it is passed over, and a mistake is reported with its line. Ditto marks never lose a spare silently, so long as each is alone in its cell.
7. Nothing that I give with `--tolerance` or `--voltage` gets a spare offered that the marking's own tolerance or voltage rules out.
8. A marking in a list means what it means on the command line with no options.
9. A row that has a value is read without its marking.
10. A spare that's listed only by its marking is never offered where its first reading rules it out, whatever the row's tolerance and voltage say.

## Other rules
### Markings
- Apart from a printed marking and its voltage word, several words, or one that's a color, are bands, so `? ? ?` is three bands and `???` is three characters. Spaces, commas or hyphens separate bands, and grey and purple are accepted.
- Letters are read in either case, except in an EIA-198 code, a millifarad code, the tolerances H, N and P and a tantalum code's e and E, so 4m7 is 4700 µF and an old part's 10MF isn't read. An m or an F and one digit, such as f3, is only an EIA-198 code. A marking with an Ω isn't read.
- A marking has at most three significant figures, with up to seven digits before its point and six after. Zeros that only place the point don't count, so 0.0047 and 47000 are read, and 4K700 isn't. Nor is a marking above 10^13 Ω.
- A number doesn't start with a zero and then another digit, except for a jumper, an EIA-96 code, and 010 to 090, which mean 1 to 9.
- A capacitor has no four-digit code, and its three-digit code is also read in microfarads only if it ends in 0, 1 or 2. So 010 is 1 pF and then 1 µF, though 1H010 and 010H are only 1 pF.
- On a capacitor, three digits and then a capital H (±3%), N (±30%) or P (-0/+100%) are a three-digit code in picofarads, at any size. No other shape takes these letters, though a voltage code may come first. Only a tantalum code below 10 µF is less usual, so 100N is first 100 nF, and 223H and 010N are suggested but 104P isn't.
- Where p, n, u or m stands for the point, a last F is first a tolerance and then the unit, so 4u7F is first ±1%, though 4.7uF is first farads. No tolerance may follow that unit, so 4u7FK isn't read.
- A resistor's plain number takes only the tolerance letters J, K and M, so 10C is only an EIA-96 code.
- `--tolerance` is compared with a scheme's own tolerance for each reading, so one in ohms may tighten a large value and leave a small one alone. Nothing says that it was left unused.
- Where makers differ, each meaning is listed: a capacitor's multiplier of 8 or 9, a resistor's gray tolerance band, and a tolerance code at exactly 10 pF. Below 10 pF such a code is in picofarads, and above it a percentage.
- The first band is never black, except on a jumper. A band for a temperature coefficient is accepted, but isn't decoded.
- A value, tolerance and voltage that's found in several ways is one reading, which lists each marking once, under its most usual scheme.
- Plain numbers, microfarad codes and milliohm codes are read, but aren't suggested for a replacement, since they usually mean something else. Nor are rare shapes such as 47R5 on a capacitor, or 0.1uFK, nor millifarad and farad codes, so a capacitor of 10 F or more has no suggestion.
- If a scheme's best marking usually means something else, its next shape is suggested, or none. So 100 nF ±1% is µ10F, and not 100nF.

### Voltages
- A tantalum code is three digits in picofarads, from 1 to 9 first and a power from 4 to 8 last, with a letter after or before: e 2.5, G 4, J 6.3, A 10, C 16, D 20, E 25, V 35, H 50, T 50. It gives no tolerance. From 10 µF up it's the most usual of all meanings, and below that the least, so 476J isn't suggested for 47 µF ±5%.
- A voltage code is a digit from 1 to 3 and a letter, and means that power of ten times A 1, B 1.25, C 1.6, D 2, E 2.5, F 3.15, V 3.5, G 4, W 4.5, H 5, J 6.3 or K 8. With 0 there are only 0E, 0G and 0J. Tied codes come lowest voltage first. A code goes before anything that's shown as a "three-digit code". So 1H4R7C and 2A104P are read, and 1C100 is 10 pF and never microfarads.
- A capacitor's fifth band is brown 100, red 250, yellow 400 or blue 630. A `?` there gives five readings, one of them with no voltage.
- A voltage word gives its voltage to the first word's readings, and drops those whose code says another. It needs its V and follows a space, so 104-16V and 6,3V are refused. It's shown in volts, so `104 1kv` is shown as 104 1000V.
- A voltage is a whole number of tenths from 0.1 V to 100 kV, in either case. In `--voltage` or a list, the V may be left off or follow a space, as in 16, 16 V, 1k and 1 kV. Only a V between digits stands for the point, so V5 and 1k5 are refused.
- `--voltage` on a resistor is refused, and so is a voltage word, on the command line or in a list. A spare resistor's voltage cell is ignored.
- For a reading with a voltage, the order of the suggestions is the tantalum code, the voltage code, the other printed markings with a voltage word, and five bands, whose fourth is a `?` if it can't say the tolerance. The tantalum letter goes after the digits, or before them where that would usually mean something else, and 50 V is H.

### Ranking
- The order is the user's lists as given, jumpers, E6, E12, E24, E96 and E192 (resistors only), E24 at a rare size, and then values that are in no list.
- E6 to E24 run from 10 mΩ to 10 MΩ and from 1 pF to 10 mF, and E96 and E192 from 1 Ω to 10 MΩ.
- A tie goes to the direction given, and then to the more usual scheme. 470K is first 470 kΩ and 104K is first 100 kΩ ±10%. On a capacitor, 108 is first 1000 µF and 109 is first 1 pF.

### Lists and spares
- In a list, m is milli and M is mega, and a capacitance needs a prefix or an F. A tolerance needs a % or a unit.
- Values are held to 10^-18 and up to 10^13 ohms or farads, and tolerances to 0.0001%. Anything beyond that is refused.
- A list has to be UTF-8. In a list of common values, a # starts a comment. Lines end with LF or CR LF, and a list whose lines end with a lone CR is refused. The spares' columns may be in any order and either case, and other columns are ignored, but no two may have the same name.
- After the header, a row whose cells are all empty or only spaces is passed over, however many cells it has, and later rows keep their line numbers. Tabs and quoted line breaks count as spaces, as they do around a value, but a no-break space doesn't. Such a row before the header is refused.
- Ditto marks are caught by the quoted cell that two of them make, in any column or in the header. Such a cell is a mistake only if it spans lines, and then in just these two cases. Tabs count as spaces, and a lone CR as a line's end.
  - It isn't blank, and its opening quote is followed, after any spaces, by a comma or the line's end.
  - It's blank, and an earlier quoted cell in its row starts and ends with a comma, as a pair of ditto marks makes it do in `",","`.
- The line where such a cell opens is reported, unless an earlier row has a mistake.
- If there are several lists of spares, each spare is shown with its file's name. If `--tolerance`, `--voltage` or `--top` is repeated, the last one counts.
- A spare's first reading, which its row never drops, is the first after ranking by the built-in series. So 470K with 5% is just 470 kΩ, but 18R with 5% is 1.5 Ω ±1% or 18 Ω ±5%.
- A row's tolerance repeats its marking's if it gives the same range, as 235R does for 4K7J, and the marking's is shown. Unlike `--tolerance`, it can't tighten the ±1% of an EIA-96 code or the ±20% of three bands. A jumper's marking takes any tolerance, as a value of 0 does.
- A spare with several readings is shown once, with "or" between them, in the order that they have with no options. If it isn't offered, it's shown as "Can't judge" if any of them would be shown at all.
- A spare's range may touch the original's ends. No range goes below zero.
- A spare jumper that has a tolerance in ohms, such as 50m, is shown as "Can't judge" for a jumper that hasn't. A spare capacitor of 0 F is refused.
- A spare of the same value is shown as "Can't judge" if either tolerance is unknown.
- For a reading with a voltage, a spare whose voltage is unknown is shown as "Can't judge" if its range fits. For a reading without one, a spare's voltage is shown but isn't judged.
