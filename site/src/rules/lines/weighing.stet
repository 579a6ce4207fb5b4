// Finds the numbers that could be a line's weight, and whatever casts doubt on one with no unit.

import unicode
import ../dates
import ../figures { has_number, has_unit, is_decimal, is_number, is_numeral, letter_runs, letters }
import ../lots
import ../weight
import ./prices
import ./sizes { is_size_unit }
import ./tokens { SplitLine }
import ./vocabulary { dashes, imperial_units, pack_words }

// The places of the numbers in kg or g, apart from any that's in a price.
pub fn places_with_unit(line: SplitLine) -> List<Int> {
  line.places().filter(at => has_unit(line.tokens[at]) and not prices.follows_per(line, at))
}

// The places of the numbers with decimals. Failing those, it's a small whole number in a
// spreadsheet's last cell.
pub fn bare_places(line: SplitLine) -> List<Int> {
  decimals = line.places()
    .filter(at => is_decimal(line.tokens[at]) and not prices.is_priced_by_neighbors(line, at))
  if not decimals.is_empty() { return decimals }

  last = line.tokens.last() else return []
  is_own_cell = ["\t", ",", ";"].any(separator => line.text.trim().ends_with("{separator}{last}"))
  if is_own_cell and last.size <= 2 and is_number(last) { [line.tokens.size - 1] } else { [] }
}

// Whether a unit follows a numeral anywhere, as in "Rump*6.42kg", "[620 g]" or "6½ kg".
pub fn mentions_a_weight(line: SplitLine) -> Bool {
  lower = line.tokens.join(" ").lower_ascii()
  for following in unicode.split_where(lower, is_numeral)[1..] {
    rest = following.trim_start()
    if weight.unit_named(rest[..rest.bytes.skip(0, letters)]) is not none { return true }
  }

  false
}

// Pounds or ounces are plain in "14 lb", and irregular in "14lb2oz", "14½-lb" and "8 ozs".
pub type Pounds = plain | irregular

pub fn pounds_on(line: SplitLine) -> Pounds? {
  if line.tokens.any(token => imperial_units.has(weight.split_number(token).1)) { return :plain }

  irregular = line.places().filter(at => has_imperial_letters(line, at))
  if irregular.is_empty() { return none }

  rest = without_prices_or_lots(line)
  if irregular.any(at => not rest[at].is_empty()) { :irregular } else { none }
}

fn has_imperial_letters(line: SplitLine, at: Int) -> Bool {
  if not has_number(line.tokens[at]) { return false }
  next = line.token_after(at)
  units = letter_runs(line.tokens[at])
    + letter_runs(if has_number(next) { "" } else { next }).first_items(1)
  units.any(unit => imperial_units.has(unit.trim_suffix("s")))
}

const number_joiners: List<Text> = dashes + [".", ",", "/", "&", "+"]

// Whether a number has an ending such as "grs" or "*", and so could be the real weight.
pub fn has_unknown_ending(line: SplitLine) -> Bool {
  rest = without_prices_or_lots(line)
  for at in dates.places_beside_dates(rest) {
    // Each numeral has an ending, so the * in "6.42*11.80" is one too.
    endings = unicode.split_where(rest[at], is_numeral)
    for place in 1..endings.size {
      joins_two = place + 1 < endings.size and number_joiners.has(endings[place])
      if not joins_two and not is_known_ending(endings[place]) { return true }
    }
  }

  false
}

fn is_known_ending(ending: Str) -> Bool {
  ending is "" | "€" | "per" | "each"
    or pack_words.has(ending.trim_prefix("-"))
    or is_size_unit(ending)
}

// The tokens in lower case, with an empty one for each price and each lot.
fn without_prices_or_lots(line: SplitLine) -> List<Text> {
  roles = lots.roles_of(line.tokens)
  line.places().map(at => {
    token = line.tokens[at]
    is_known = roles[at].is_lot or (has_number(token) and prices.is_price(line, at))
    if is_known { "" } else { token.lower_ascii() }
  })
}
