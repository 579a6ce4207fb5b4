// Reads a pasted line of a docket or a cutting sheet as a label and a weight. It doesn't choose
// between two likely numbers, since a price taken for a weight would look just like missing meat.

import ./weight { Weight }
import ./words

pub data Line { label: Text, weight: Weight }

pub table Unread  | reason: Str {
  no_weight       | "No weight in kg or g was found."
  several_weights | "It has several numbers. Put kg or g after the weight alone."
  bad_weight      | "A weight has to be whole grams, from 1 g to 500 kg."
  no_name         | "It has a weight, but no name."
  credit          | "A negative weight can't be added."
  total           | "It looks like a total, which would count the meat twice."
}

const separators: List<Text> = ["\u{a0}", ";", "|", "\"", "(", ")", "=", ":", "...", "..", "…"]
const dashes: List<Text> = ["-", "−", "–", "—"]
const price_signs: List<Text> = ["@", "£", "$"]

const imperial_units: List<Text> = ["lb", "lbs", "oz", "pound", "pounds"]
const other_units: List<Text> = imperial_units + ["€", "%", "per", "/kg", "each"]

pub fn parse(text: Str) -> Line {
  if words.of(text).any(word => word is "total" | "subtotal") { fail Unread.total }

  var parts = parts_of(text)
  at = find_weight(parts, text)
  grams = weight.parse(parts[at]) else fail Unread.bad_weight
  count = count_before(parts[..at])

  // In "4 x 500g" the label keeps both, to show how its weight came about.
  if count is none { _ = parts.remove(at) }
  parts.retain(part => not dashes.has(part) and not price_signs.any(sign => part.starts_with(sign)))
  if parts.is_empty() { fail Unread.no_name }

  whole = Weight.of(grams * (count else 1)) else fail Unread.bad_weight
  Line { label: parts.join(" "), weight: whole }
}

// A number with a unit is the weight. Failing that, it's a number with decimals, and failing that,
// a small whole number in a spreadsheet's last cell.
fn find_weight(parts: [Text], text: Str) -> Int {
  if parts.any(part => is_negative(part)) { fail Unread.credit }
  if find_only(parts, part => has_unit(part)) is some(at) { return at }

  // Beside a weight in pounds, a bare number is probably the price.
  if parts.any(part => imperial_units.has(weight.split_number(part).1)) { fail Unread.no_weight }
  if find_only(parts, part => is_decimal(part)) is some(at) { return at }

  last = parts.last() else fail Unread.no_weight
  is_own_cell = ["\t", ",", ";"].any(separator => text.trim().ends_with("{separator}{last}"))
  if is_own_cell and last.size <= 2 and is_number(last) { return parts.size - 1 }
  fail Unread.no_weight
}

fn find_only(parts: [Text], is_wanted: fn(Text) -> Bool) -> Int? {
  if parts.count(part => is_wanted(part)) > 1 { fail Unread.several_weights }
  parts.find_where(part => is_wanted(part))
}

fn count_before(parts: [Text]) -> Int? {
  if parts is [.., count, "x" | "X"] and count.size <= 3 { count.parse_digits(10) } else { none }
}

// Splits a line into words, but keeps a number together with its unit or its price sign.
fn parts_of(text: Str) -> List<Text> {
  var spaced = text.replace("×", " x ")
  for separator in separators { spaced = spaced.replace(separator, " ") }
  spaced = spaced.words().list().map(word => pulled_apart(word)).join(" ")

  var parts = List<Text>()
  for word in spaced.words() {
    if parts.last() is some(last) and belong_together(last, word) {
      parts[parts.size - 1].add(word)
    } else {
      parts.push(word)
    }
  }

  parts
}

// Opens up "Rump,6.42" and "4x500g", but not "6,42".
fn pulled_apart(written: Str) -> Text {
  word = written.strip_suffix(".") else written
  var opened = List<u8>()
  for at, byte in word.bytes {
    follows_digit = at > 0 and word[at - 1].is_digit()
    is_among_digits = follows_digit and at + 1 < word.size and word[at + 1].is_digit()
    match byte {
      ',' if word.has('.') or not is_among_digits => opened.push(' ')
      'x' | 'X' if follows_digit => opened.extend(" x ")
      else => opened.push(byte)
    }
  }

  opened.utf8_lossy()
}

fn belong_together(first: Str, second: Str) -> Bool {
  unit = second.lower_ascii()
  is_unit = weight.unit_named(unit) is not none or other_units.has(unit)
  price_signs.has(first) or (is_number(first) and is_unit)
}

fn is_number(part: Str) -> Bool { weight.split_number(part).0 == part }

fn is_decimal(part: Str) -> Bool {
  is_number(part) and part.bytes.count(byte => not byte.is_digit()) == 1
}

fn has_unit(part: Str) -> Bool {
  (number, suffix) = weight.split_number(part)
  not number.is_empty() and weight.unit_named(suffix) is not none
}

fn is_negative(part: Str) -> Bool {
  dashes.any(dash => part.strip_prefix(dash) is some(rest) and (has_unit(rest) or is_decimal(rest)))
}
