// Spots a line that gives a credit or a return, which is meat that wasn't delivered.

import ../dates
import ../figures { has_number, has_unit, is_decimal, is_whole, split_figure }
import ../lots
import ../words
import ./loose
import ./prices { follows_per, is_price, is_sign_or_unit }
import ./sizes { is_size }
import ./tokens { SplitLine }
import ./vocabulary { dashes }

const credit_words: List<Text> = [
  "credit", "credited", "cr", "refund", "refunded", "return", "returned",
]

const credit_signs: List<Text> = dashes + ["cr"]

// A credit is shown by a word, by a negative number, or by a sign that touches a weight or a price.
pub fn is_credit(line: SplitLine) -> Bool {
  words.of(line.text).any(word => credit_words.has(word))
    or line.tokens.any(token => is_negative(token))
    or has_touching_sign(line)
}

// Whether it's a weight, a count or a price with a minus sign in front.
fn is_negative(token: Str) -> Bool {
  if not dashes.any(dash => token.contains(dash)) { return false }

  figure = token.replace("£", "").replace("$", "").replace("€", "")
  dashes.any(
    dash => figure.strip_prefix(dash) is some(rest)
      and (has_unit(rest) or is_decimal(rest) or is_whole(rest))
  )
}

// CR or a dash in the word at `at`, with what's on each side of it in that word.
data Sign { at: Int, left: Text, text: Text, right: Text }

// Whether CR or a minus sign touches either end of a weight or a price, outside a lot or a date.
fn has_touching_sign(line: SplitLine) -> Bool {
  lower = line.words.map(word => word.lower_ascii())
  signs = signs_in(lower).filter(sign => could_be_credit(sign))
  if signs.is_empty() { return false }

  roles = lots.roles_of(lower)
  signs.any(
    sign => not roles[sign.at].is_lot
      and not dates.is_joined_date(lower[sign.at])
      and touches_weight_or_price(line, lower, sign)
  )
}

fn signs_in(lower: [Text]) -> List<Sign> {
  var signs = List<Sign>()
  for at, word in lower {
    for text in credit_signs {
      if not word.contains(text) { continue }
      sides = word.split_text(text)
      for cut in 1..sides.size {
        signs.push(Sign { at, left: sides[cut - 1], text, right: sides[cut] })
      }
    }
  }

  signs
}

// This is false of a dash alone, "T-bone", "4crates" and a range of sizes, such as "200-250g".
fn could_be_credit(sign: Sign) -> Bool {
  (left, right) = (sign.left, sign.right)
  if sign.text == "cr" and right.bytes is ['a'..='z', ..] { return false }
  if has_number(left) and (has_unit(right) or is_size(right)) { return false }
  if right.is_empty() { return not left.is_empty() }
  [left, right].any(side => has_number(side) or is_sign_or_unit(side))
}

// Reads the line as if the sign were a space, and looks at the tokens on each side of it.
fn touches_weight_or_price(line: SplitLine, lower: [Text], sign: Sign) -> Bool {
  var written = lower[..sign.at].list(), touched = List<Int>()
  for side in [sign.left, sign.right] {
    if side.is_empty() { continue }
    written.push(side)
    touched.push(line.with_words(written).tokens.size - 1)
  }

  // The dash in "tri-tip@8.50" touches the name.
  if not sign.left.is_empty() and sign.right.bytes is ['a'..='z', ..] { _ = touched.pop() }

  opened = line.with_words(written + lower[sign.at + 1..])
  is_at_end = sign.left.is_empty() or sign.right.is_empty()
  touched.any(
    at => is_weight_or_price(opened, at) or (is_at_end and is_round_price(opened, at, sign))
  )
}

// A word that goes with a price counts too, as the kg in "8.50 per kg" does.
fn is_weight_or_price(line: SplitLine, at: Int) -> Bool {
  token = line.tokens[at]
  if not has_number(token) {
    near = List.filled_by(4, step => at - 2 + step).filter(other => 0 <= other < line.tokens.size)
    return (is_sign_or_unit(token) or follows_per(line, at))
      and near.any(other => is_decimal(line.tokens[other]) or is_price(line, other))
  }

  // A figure with pence is a price however it's marked, as in "GBP8.50" or "80p".
  (_, figure, suffix) = split_figure(token)
  has_pence =
    (is_decimal(figure) and figure.bytes is [.., '.' | ',', _, _]) or suffix.cut('/').0 == "p"
  has_unit(token)
    or is_price(line, at)
    or ((is_decimal(token) or has_pence) and not is_size(token, next: line.token_after(at)))
}

// Before the weight, a whole number with a dash is likelier to number the line, as in "1- Rump".
fn is_round_price(line: SplitLine, at: Int, sign: Sign) -> Bool {
  if not is_whole(line.tokens[at]) { return false }
  follows_weight = line.tokens[..at].any(token => has_unit(token) or is_decimal(token))
  sign.text == "cr" or (follows_weight and loose.numbers_on(line).any(number => number.at == at))
}
