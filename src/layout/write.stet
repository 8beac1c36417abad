// Writes a part's marking in one layout.
part of layout

// Picks the signs that come nearest to saying figures × 10^power, though they may not say it.
fn Layout.propose(self, figures: Int, power: Int, wanted: Part) -> List<Sign>? {
  var signs = List<Sign>(), rest = figures
  for place in reverse @places {
    if wanted.tolerance is none and place[0].meaning is :tolerance(_, _) {
      signs.push(left_open)
      continue
    }

    sign = try place.first_where(each => match each.meaning {
      :digit(digit) => digit == rest % 10
      :figures(all) => all == rest
      :power(given) => given == power
      :tolerance(meant, sizes) => wanted.tolerance == meant and sizes.has(wanted.value)
      :voltage(meant) => wanted.voltage == meant
      :nothing => true
    })

    if sign.meaning is :digit(_) { rest /= 10 }
    signs.push(sign)
  }

  signs.reversed()
}

fn Layout.powers(self) -> List<Int> {
  multiplier = @places.first_where(place => place[0].meaning is :power(_)) else return [0]
  multiplier.filter_map(sign => if sign.meaning is :power(power) { power } else { none })
}

// Returns signs that mean exactly the wanted value, and its tolerance too if it has one.
fn Layout.signs_for(self, wanted: Part) -> List<Sign>? {
  claim if result is some(signs) {
    @part_for(signs) is some(meant)
      and meant.value == wanted.value
      and (wanted.tolerance is none or meant.tolerance == wanted.tolerance)
  }

  number = value.scientific(wanted.value)
  for power in @powers() {
    // This saves time, by passing over a power that needs more zeros than there are places.
    zeros = number.exponent - (@exponent + power)
    if number.figures != 0 and not (0 <= zeros <= @places.size) { continue }

    count = number.count_of(@exponent + power) else continue
    figures = Int.of(count) else continue
    signs = @propose(figures, power, wanted) else continue
    meant = @part_for(signs) else continue
    if meant.value != wanted.value { continue }
    if wanted.tolerance is none or meant.tolerance == wanted.tolerance { return signs }
  }

  none
}

// If the part has no tolerance, a place for one is written as a question mark. Printed characters
// that don't say its voltage get it as a word.
pub fn Layout.write(self, wanted: Part) -> Marking? {
  signs = try @signs_for(wanted)
  needs_word = @style == :printed and not signs.any(sign => sign.meaning is :voltage(_))
  @marking_for(signs, if needs_word { wanted.voltage } else { none })
}
