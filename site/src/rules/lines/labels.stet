// Makes a line's label, which is what names its piece or its tray from then on.

import ../lots
import ../weight { Grams }
import ./tokens { SplitLine }
import ./vocabulary { dashes, price_signs }

// The weight that a label leaves out, and its place among the tokens.
pub data Taken { at: Int, grams: Grams }

// A label is the line without its weight, dashes, signed prices and commas, and is none if that
// leaves nothing. But lots are read from the label, so it keeps whatever its lists of lots need.
pub fn of(line: SplitLine, taken: Taken?) -> Text? {
  kept = line.places().filter(at => at != taken?.at and is_naming(line.tokens[at]))
  if kept.is_empty() { return none }

  punctuated = with_commas(line, taken)
  in_full = punctuated.join(" ")
  listed = lots.read(in_full).listed

  // Without its comma, "lot 7, 8" would lose a lot.
  plain = kept.map(at => line.tokens[at]).join(" ")
  if lots.read(plain).listed == listed { return plain }

  // Without its weight, "lot 7 4.000kg + 8 bones" would gain one.
  with_lists = kept.map(at => punctuated[at]).join(" ").trim_suffix(",")
  if lots.read(with_lists).listed == listed { with_lists } else { in_full }
}

fn is_naming(token: Str) -> Bool {
  not dashes.has(token) and not price_signs.any(sign => token.starts_with(sign))
}

// The weight is given its unit, so that it can't be read as a lot.
fn with_commas(line: SplitLine, taken: Taken?) -> List<Text> {
  var tokens = copy line.tokens
  for at in line.commas { tokens[at].add(",") }
  if taken is some(it) { tokens[it.at] = "{weight.kilos(it.grams)}kg" }
  tokens
}
