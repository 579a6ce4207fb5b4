// Tells which of a line's numbers are prices. A number that nothing marks as one is left in doubt.

import unicode
import ../figures { has_unit, is_decimal, is_number, is_whole, split_figure }
import ../weight
import ./tokens { SplitLine }
import ./vocabulary { imperial_units, number_endings, price_signs }

// Whether a sign, an ending or a neighbor says that the token is a price, or a piece of one.
pub fn is_price(line: SplitLine, at: Int) -> Bool {
  (lead, figure, suffix) = split_figure(line.tokens[at])
  next = line.token_after(at)
  is_signed = lead.ends_with("€") or price_signs.any(sign => lead.ends_with(sign))

  // These are "1.50/100g" and "1.50 per 100g".
  if figure.cut('/') is (amount, some(per)) {
    return has_unit("{per}{suffix}") and (is_signed or is_decimal(amount))
  }

  if suffix == "per" and has_unit(next) { return is_signed or is_decimal(figure) }
  if follows_per(line, at) and has_unit(line.tokens[at]) { return true }
  if not is_number(figure) { return false }

  // The sign in "16 € 0.80 each" may go with the 0.80.
  is_doubtful = suffix == "€" and is_whole(figure) and is_decimal(weight.split_number(next).0)
  ending = if suffix == "per" { "per {next}" } else { suffix }
  is_signed
    or is_priced_by_neighbors(line, at)
    or (starts_with_price_ending(ending) and not is_doubtful)
    or (suffix == "each" and is_decimal(figure))
    or ends_large_price(line, at)
}

// This looks only at the tokens beside a number, as in "€ 8.50" or "8.50 / kg".
pub fn is_priced_by_neighbors(line: SplitLine, at: Int) -> Bool {
  line.tokens[..at] is [.., "€" | "@€" | "@£" | "@$"]
    or starts_with_price_ending(line.tokens[at + 1..min(at + 3, line.tokens.size)].join(" "))
}

// Whether what follows a number makes it a price, as "€" or "per kg" does.
pub fn starts_with_price_ending(following: Str) -> Bool {
  spelled = following.lower_ascii().replace("/", " per ")
  match spelled.words().list() {
    ["per", unit, ..] => weight.unit_named(unit) is not none or imperial_units.has(unit)
    ["€", price, ..] if is_number(price) => false
    ["£" | "$" | "€", ..] => true
    else => false
  }
}

// The weight in "£1.50 per 100g" is part of the price.
pub fn follows_per(line: SplitLine, at: Int) -> Bool {
  at > 0 and weight.split_number(line.tokens[at - 1]).1 == "per"
}

// "£1,250.00" is split at its comma, as two cells would be.
fn ends_large_price(line: SplitLine, at: Int) -> Bool {
  [.., thousands, rest] = line.tokens[..at + 1] else return false
  (sign, figure, _) = split_figure(thousands)
  sign is "£" | "$" | "€"
    and is_whole(figure)
    and rest.bytes is [_, _, _, '.', _, _]
    and line.text.contains("{figure},{rest}")
}

// The sign in "6.42 € 75.76" could belong to either number.
pub fn has_sign_between_numbers(line: SplitLine) -> Bool {
  if not line.text.contains("€") { return false }

  closed = tokens.cells_in(line.text).map(cell => tokens.closed_up(cell)).join(" ")
  written = unicode.words(closed)
  for at in 0..written.size {
    if written[at..] is [left, "€", right, ..] and is_decimal(left) and is_number(right) {
      return true
    }
  }

  false
}

const price_units: List<Text> = number_endings + ["ea", "gbp", "eur", "usd"]

// Whether it's a word that goes with a price or a weight, such as "£", "per" or "/kg".
pub fn is_sign_or_unit(word: Str) -> Bool {
  unit = word.trim_prefix("/")
  price_signs.any(sign => word.starts_with(sign))
    or price_units.has(unit)
    or weight.unit_named(unit) is not none
}
