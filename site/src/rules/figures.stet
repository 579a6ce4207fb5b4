// Tells what kind of figure a word is, for the readers of lines, lots and dates.

import unicode
import ./weight

pub const letters = ascii_set_where(byte => byte is 'a'..='z')

pub fn is_whole(word: Str) -> Bool {
  not word.is_empty() and word.bytes.all(byte => byte.is_digit())
}

pub fn is_decimal(word: Str) -> Bool {
  is_number(word) and word.bytes.count(byte => not byte.is_digit()) == 1
}

// This is true of anything that has just digits, points and commas, such as "1,250.00".
pub fn is_number(word: Str) -> Bool { word.bytes.all(byte => byte is '0'..='9' | '.' | ',') }

// Four digits or more could be a lot number.
pub fn read_count(word: Str) -> Int? {
  if word.size <= 3 { word.parse_digits(10) } else { none }
}

pub fn has_unit(word: Str) -> Bool {
  (number, suffix) = weight.split_number(word)
  not number.is_empty() and weight.unit_named(suffix) is not none
}

pub fn is_in_grams(word: Str) -> Bool { weight.unit_named(weight.split_number(word).1) == :grams }

pub fn has_number(word: Str) -> Bool {
  for character in word.chars {
    if is_numeral(character) { return true }
  }

  false
}

pub fn is_numeral(character: Char) -> Bool {
  unicode.category(character) is :decimal_number | :other_number
}

// Splits a word at its first numeral and its last, so that "@£8.50/KG" is "@£", "8.50" and "/kg".
pub fn split_figure(word: Str) -> (Text, Text, Text) {
  (lead, rest) = unicode.split_prefix_where(word, character => not is_numeral(character))
  (figure, suffix) = unicode.split_suffix_where(rest, character => not is_numeral(character))
  (lead, figure, suffix.lower_ascii())
}

// "14LB2oz" has "lb" and "oz".
pub fn letter_runs(text: Str) -> List<Text> {
  runs = unicode.split_where(text, character => not unicode.is_letter(character))
  runs.filter(run => not run.is_empty()).map(run => run.lower_ascii())
}

expect is_whole("007") and not is_whole(each("", "6.42", "7a", "½"))
expect is_decimal(each("6.42", "6,42", ".5")) and not is_decimal(each("6", "1,250.00", "6.42kg"))
expect split_figure("@£8.50/KG") == ("@£", "8.50", "/kg")
expect letter_runs("14LB2oz") == ["lb", "oz"]
