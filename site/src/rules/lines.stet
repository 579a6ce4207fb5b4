// Reads a pasted line of a docket or a cutting sheet as a label and a weight. It doesn't choose
// between two likely numbers, since a price taken for a weight would look just like missing meat.
// Each job has a file in lines/, and this one turns what they find into a reading or a reason.

import ./lines/credits
import ./lines/labels { Taken }
import ./lines/packs { Count }
import ./lines/prices
import ./lines/tokens { SplitLine }
import ./lines/totals
import ./lines/weighing
import ./weight { Weight }

pub data Line { label: Text, weight: Weight }

pub table Unread  | reason: Str {
  no_weight       | "No weight in kg or g was found."
  several_weights | "It has several numbers. Put kg or g after the weight alone."
  unclear_weight  | "Its weight isn't clear. Write it with kg or g, and keep other marks away from it."
  size_or_weight  | "Another number on it could be a count, a price or the weight. Give the whole weight in kg with decimals, as in 0.850kg."
  each_or_all     | "Is that each tray's weight, or the whole? For several trays, put the count first, as in 8 x 2.140kg. For one, leave the count out."
  packs_or_all    | "That could be the weight of one pack. Put a single count just before it, as in Mince 4 x 0.5kg, or give the whole weight and no count, as in Mince 2.000kg."
  two_counts      | "It has a count on both sides of its weight. Give just one, as in 16 x 500g."
  unclear_count   | "Write a count as a plain number under 1000, as in 500g x 8, and put # before a lot number."
  several_pieces  | "Each piece gets its own ticket, so write a line for each piece, with its weight and no count."
  bad_weight      | "A weight has to be whole grams, from 1 g to 500 kg."
  no_name         | "It has a weight, but no name."
  credit          | "It looks like a credit or a return, which can't be added."
  total           | "It looks like a total, which would count the meat twice."
}

// If several reasons apply, the first one here is given. A tray can hold several packs, but a
// delivered piece is just one.
pub fn parse(text: Str, is_piece: Bool = false) -> Line {
  if totals.is_total(text) { fail Unread.total }

  line = tokens.split(text)
  if credits.is_credit(line) { fail Unread.credit }

  at = find_weight(line)
  grams = weight.parse(line.tokens[at]) else fail Unread.bad_weight

  count: Count? = match packs.count_beside(line, at) {
    :absent => none
    :plain(found) if is_piece and found.packs >= 2 => fail Unread.several_pieces
    :plain(found) => found
    :unclear => fail Unread.unclear_count
    // The last two reasons say how to write a count, which a piece can't have.
    :on_both_sides | :after_kilograms if is_piece => fail Unread.several_pieces
    :on_both_sides => fail Unread.two_counts
    :after_kilograms => fail Unread.each_or_all
  }

  if packs.is_sized_like_a_pack(line.tokens[at]) {
    if packs.has_stray_number(line, at, count) { fail Unread.size_or_weight }
  } else if not is_piece and packs.is_worded_as_one_of_several(line, at, count) {
    fail Unread.packs_or_all
  }

  // In "4 x 500g" or "500g x 4" the label keeps both, to show how its weight came about.
  taken = if count is none { some(Taken { at, grams }) } else { none }
  label = labels.of(line, taken) else fail Unread.no_name
  whole = Weight.of(grams * (count?.packs else 1)) else fail Unread.bad_weight
  Line { label, weight: whole }
}

// Returns its place among the tokens.
fn find_weight(line: SplitLine) -> Int {
  with_unit = weighing.places_with_unit(line)
  if with_unit.size > 1 { fail Unread.several_weights }
  if with_unit is [at] { return at }

  // A bare number is probably the price, if anything else on the line could be the weight.
  if weighing.mentions_a_weight(line) { fail Unread.unclear_weight }
  (bare, pounds) = (weighing.bare_places(line), weighing.pounds_on(line))
  if pounds == :plain { fail Unread.no_weight }
  if bare.size > 1 or prices.has_sign_between_numbers(line) { fail Unread.several_weights }
  if bare.is_empty() or pounds == :irregular { fail Unread.no_weight }
  if weighing.has_unknown_ending(line) { fail Unread.unclear_weight }
  bare[0]
}
