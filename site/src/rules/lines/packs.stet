// Counts a tray's packs, and notices when the weight on its line could be that of just one.

import ../figures { is_decimal, is_in_grams, is_whole, read_count, split_figure }
import ../lots
import ../weight
import ../words
import ./loose
import ./prices
import ./tokens { SplitLine }
import ./vocabulary { number_endings, pack_words }

// A count that's multiplied

// `at` is its place among the tokens.
pub data Count { packs: Int, at: Int }

// A count after kilograms is doubtful, since "2.140 x 8" could be eight trays, or eight on one.
pub type Counted = absent | plain(Count) | unclear | on_both_sides | after_kilograms

// What stands where a count would, though it may not be one.
data Written { text: Text, at: Int }

// Finds the count that's joined to the weight by an x, as in "4 x 500g", "500g x 4" or "500g x4".
pub fn count_beside(line: SplitLine, weight_at: Int) -> Counted {
  (before, after) = (written_before(line, weight_at), written_after(line, weight_at))
  if before is some(written) and is_lot_too(line, written) { return :unclear }

  is_grams = is_in_grams(line.tokens[weight_at])
  match (before, after) {
    (none, none) => :absent
    (some(_), some(_)) => :on_both_sides
    (none, some(_)) if not is_grams => :after_kilograms
    (some(written), none) | (none, some(written)) => match read_count(written.text) {
      some(packs) => :plain(Count { packs, at: written.at })
      none if is_grams => :unclear
      // The number in "Rump 4471 x 6.42kg" is just a lot.
      none => :absent
    }
  }
}

fn written_before(line: SplitLine, weight_at: Int) -> Written? {
  [.., text, "x" | "X"] = line.tokens[..weight_at] else return none
  if is_whole(text) { Written { text, at: weight_at - 2 } } else { none }
}

fn written_after(line: SplitLine, weight_at: Int) -> Written? {
  next = line.token_after(weight_at).lower_ascii()
  touching = try next.strip_prefix("x")
  at = if touching.is_empty() { weight_at + 2 } else { weight_at + 1 }
  text = if touching.is_empty() { (try line.tokens.get(at)).lower_ascii() } else { "{touching}" }

  (number, suffix) = weight.split_number(text)
  following = "{suffix} {line.tokens[at + 1..].join(" ")}"
  if not is_whole(number) or prices.starts_with_price_ending(following) { return none }

  // "x 8 per tray" is a count, and "x 8oz" isn't.
  if suffix is "per" | "each" { return Written { text: number, at } }
  if number_endings.has(suffix) { none } else { Written { text, at } }
}

// The 12 in "lot 12 x 500g" can't be both the lot and the count.
fn is_lot_too(line: SplitLine, written: Written) -> Bool {
  read_count(written.text) is not none
    and lots.roles_of(line.tokens[..written.at + 1])[written.at].is_lot
}

// A count that may have been missed

// Packs are usually sized in grams or whole kilograms, and whole trays in kilograms with decimals.
pub fn is_sized_like_a_pack(token: Str) -> Bool {
  is_in_grams(token) or not is_decimal(weight.split_number(token).0)
}

// Beside a weight that's sized like a pack, any loose number could say how many packs there are.
pub fn has_stray_number(line: SplitLine, weight_at: Int, count: Count?) -> Bool {
  // The 2.400 in "Burgers 150g batch 2.400" reads as a lot number, but could be the weight.
  if is_in_grams(line.tokens[weight_at]) and has_bare_decimal(line) { return true }

  not loose_beside(line, weight_at, count).is_empty()
}

// Whether some number with decimals has nothing to say what it is. An x doesn't say.
fn has_bare_decimal(line: SplitLine) -> Bool {
  line.places().any(
    at => is_decimal(line.tokens[at].lower_ascii().trim_prefix("x"))
      and not prices.is_priced_by_neighbors(line, at)
  )
}

// Any other weight is a pack's only if the words say so, as they do in "4 packs of 0.5kg".
pub fn is_worded_as_one_of_several(line: SplitLine, weight_at: Int, count: Count?) -> Bool {
  before = words.of(line.tokens[..weight_at].last() else "").last() else ""
  after = words.of(line.token_after(weight_at)).first() else ""
  is_per_pack = before is "of" | "x" or after == "each" or pack_words.has(after)
  if not is_per_pack and not line.tokens.any(token => is_times(token)) { return false }

  loose_beside(line, weight_at, count)
    .any(number => number.could_be_count and (is_per_pack or is_times(line.token_after(number.at))))
}

// This is true of "x" and "x8oz", but not of "XL".
fn is_times(token: Str) -> Bool { split_figure(token).0 is "x" | "X" }

fn loose_beside(line: SplitLine, weight_at: Int, count: Count?) -> List<loose.Loose> {
  used: List<Int> = if count is some(it) { [weight_at, it.at] } else { [weight_at] }
  loose.numbers_on(line, used: used)
}
