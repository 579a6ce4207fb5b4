// Reads a pasted line of a docket or a cutting sheet as a label and a weight. It doesn't choose
// between two likely numbers, since a price taken for a weight would look just like missing meat.

import ./figures { has_number, is_decimal, is_in_grams, is_whole, read_count, split_figure }
import ./lines/credits
import ./lines/labels { Taken }
import ./lines/loose
import ./lines/prices { is_priced_by_neighbors }
import ./lines/tokens { SplitLine }
import ./lines/totals
import ./lines/vocabulary { number_endings, pack_words }
import ./lines/weighing
import ./lots
import ./weight { Weight }
import ./words

pub data Line { label: Text, weight: Weight }

pub table Unread  | reason: Str {
  no_weight       | "No weight in kg or g was found."
  several_weights | "It has several numbers. Put kg or g after the weight alone."
  unclear_weight  | "Its weight isn't clear. Write it with kg or g, and keep other marks away from it."
  size_or_weight  | "Another number on it could be a count, a price or the weight. Give the whole weight in kg with decimals, as in 0.850kg."
  each_or_all     | "Is that each tray's weight, or the whole? For several trays, put the count first, as in 8 x 2.140kg. For one, leave the count out."
  packs_or_all    | "That could be the weight of one pack. Put a single count just before it, as in Mince 4 x 0.5kg, or give the whole weight and no count, as in Mince 2.000kg."
  two_counts      | "It has a count on both sides of its weight. Give just one, as in 16 x 500g."
  unclear_count   | "Write a count as a plain number under 1000, as in 500g x 8, and put # before a lot number."
  several_pieces  | "Each piece gets its own ticket, so write a line for each piece, with its weight and no count."
  bad_weight      | "A weight has to be whole grams, from 1 g to 500 kg."
  no_name         | "It has a weight, but no name."
  credit          | "It looks like a credit or a return, which can't be added."
  total           | "It looks like a total, which would count the meat twice."
}

// A tray can hold several packs, but a delivered piece is just one.
pub fn parse(text: Str, is_piece: Bool = false) -> Line {
  if totals.is_total(text) { fail Unread.total }

  line = tokens.split(text)
  if credits.is_credit(line) { fail Unread.credit }

  parts = line.tokens
  at = find_weight(line)
  grams = weight.parse(parts[at]) else fail Unread.bad_weight
  count = count_packs(parts, at) catch why {
    // These reasons say how to write a count, which a piece can't have.
    if is_piece and why is :each_or_all | :two_counts { fail Unread.several_pieces }
    fail why
  }

  if is_piece and (count else 1) >= 2 { fail Unread.several_pieces }
  used: List<Int> = if count is none { [at] } else { [at, place_of_count(parts, at)] }
  if could_be_pack_size(line, at, used) { fail Unread.size_or_weight }
  if not is_piece and has_uncounted_packs(line, at, used) { fail Unread.packs_or_all }

  // In "4 x 500g" or "500g x 4" the label keeps both, to show how its weight came about.
  taken = if count is none { some(Taken { at, grams }) } else { none }
  label = labels.of(line, taken) else fail Unread.no_name
  whole = Weight.of(grams * (count else 1)) else fail Unread.bad_weight
  Line { label, weight: whole }
}

// Returns its place among the tokens.
fn find_weight(line: SplitLine) -> Int {
  with_unit = weighing.places_with_unit(line)
  if with_unit.size > 1 { fail Unread.several_weights }
  if with_unit is [at] { return at }

  // A bare number is probably the price, if anything else on the line could be the weight.
  if weighing.mentions_a_weight(line) { fail Unread.unclear_weight }
  (bare, pounds) = (weighing.bare_places(line), weighing.pounds_on(line))
  if pounds == :plain { fail Unread.no_weight }
  if bare.size > 1 or prices.has_sign_between_numbers(line) { fail Unread.several_weights }
  if bare.is_empty() or pounds == :irregular { fail Unread.no_weight }
  if weighing.has_unknown_ending(line) { fail Unread.unclear_weight }
  bare[0]
}

// Packs are sized in grams or whole kilograms, and any other number could say how many there are.
fn could_be_pack_size(line: SplitLine, at: Int, used: [Int]) -> Bool {
  parts = line.tokens
  is_grams = is_in_grams(parts[at])
  if not is_grams and is_decimal(weight.split_number(parts[at]).0) { return false }

  // The 2.400 in "Burgers 150g batch 2.400" reads as a lot number, but could be the weight.
  if is_grams and has_bare_decimal(line) { return true }

  not loose.numbers_on(line, used).is_empty()
}

// Kilograms with decimals are usually the whole weight, but not in "4 packs of 0.5kg".
fn has_uncounted_packs(line: SplitLine, at: Int, used: [Int]) -> Bool {
  parts = line.tokens
  before = words.of(parts[..at].last() else "").last() else ""
  after = words.of(parts.get(at + 1) else "").first() else ""
  is_per_pack = before is "of" | "x" or after == "each" or pack_words.has(after)
  if not is_per_pack and not parts.any(part => is_times(part)) { return false }

  loose.numbers_on(line, used)
    .any(number => number.could_be_count and (is_per_pack or is_times(line.token_after(number.at))))
}

// This is true of "x" and "x8oz", but not of "XL".
fn is_times(part: Str) -> Bool { split_figure(part).0 is "x" | "X" }

// Whether some number with decimals has nothing to say what it is. An x doesn't say.
fn has_bare_decimal(line: SplitLine) -> Bool {
  for at, part in line.tokens {
    lower = part.lower_ascii()
    if is_decimal(lower.strip_prefix("x") else lower) and not is_priced_by_neighbors(line, at) {
      return true
    }
  }

  false
}

// Finds the count that the weight at `at` is multiplied by, if it has one.
fn count_packs(parts: [Text], at: Int) -> Int? {
  match (count_before(parts[..at]), count_after(parts[at + 1..])) {
    (none, none) => none
    (some(_), some(_)) => fail Unread.two_counts
    (some(count), none) | (none, some(count)) if is_in_grams(parts[at]) =>
      read_count(count) else fail Unread.unclear_count
    (some(count), none) => read_count(count)
    // "2.140 x 8" could be eight trays, or eight steaks on one.
    (none, some(_)) => fail Unread.each_or_all
  }
}

// Where the count is that `count_packs` found, as in "4 x 500g", "500g x 4" or "500g x4".
fn place_of_count(parts: [Text], at: Int) -> Int {
  if count_before(parts[..at]) is not none { return at - 2 }
  if has_number(parts[at + 1]) { at + 1 } else { at + 2 }
}

fn count_before(parts: [Text]) -> Text? {
  [.., count, "x" | "X"] = parts else return none
  if not is_whole(count) { return none }

  // The 12 in "lot 12 x 500g" can't be both the lot and the count.
  is_lot = lots.roles_of(parts)[parts.size - 2].is_lot
  if is_lot and read_count(count) is not none { fail Unread.unclear_count }
  count
}

fn count_after(parts: [Text]) -> Text? {
  following = parts.join(" ").lower_ascii()
  (count, rest) = (try following.strip_prefix("x")).trim().cut(' ')
  (number, suffix) = weight.split_number(count)
  if not is_whole(number) or prices.starts_with_price_ending("{suffix} {rest else ""}") {
    return none
  }

  // "x 8 per tray" is a count, and "x 8oz" isn't.
  if suffix is "per" | "each" { return number }
  if number_endings.has(suffix) { none } else { count }
}
