// Finds the dates among a line's words, which are in lower case.

import ./figures { letters }

const months: List<Text> = [
  "january", "february", "march", "april", "may", "june", "july", "august", "september", "october",
  "november", "december",
]

const joining_marks = ascii_set("/-.")
const not_letters = ascii_set_where(byte => byte is not 'a'..='z')

// The places of the words that aren't part of a date.
pub fn places_beside_dates(words: [Text]) -> List<Int> {
  var others = List<Int>(), at = 0
  while at < words.size {
    length = date_length(words[at..])
    if length is none { others.push(at) }
    at += length else 1
  }

  others
}

// Whether the first word is part of a date. In "8 Jan 9", the day could just as well be the 9.
pub fn surely_starts_date(words: [Text]) -> Bool {
  length = date_length(words) else return false
  length != 2 or date_length(words[1..]) is none
}

pub fn is_month(word: Str) -> Bool {
  word.size >= 3 and months.any(month => month.starts_with(word))
}

// How many words the date at the start has. A month has only one day, so "4 Jan 9" leaves the 9.
fn date_length(words: [Text]) -> Int? {
  match words {
    [day, "of", month, ..] if is_day(day) and is_month(month) => 3
    // The 16 in "9 Jan 16" is likelier to be a count than a year.
    [day, month, year, ..] if is_day(day) and is_month(month) and is_between(year, 26, 39) => 3
    [day, month, ..] if is_day(day) and is_month(month) => 2
    [month, day, ..] if is_month(month) and is_day(day) => 2
    [word, ..] if is_full_year(word) or is_joined_date(word) => 1
    else => none
  }
}

// This is true of "08/01/2027", "2027-01-08", "9jan27", "jan-27" and "bb15/01".
pub fn is_joined_date(word: Str) -> Bool {
  numbers = word.split_in(joining_marks)
    .flat_map(field => field.split_in(letters))
    .filter(number => not number.is_empty())
  names_month = word.split_in(not_letters).any(name => is_month(name))
  match numbers {
    [only] => names_month and (is_day(only) or is_year(only))
    [day, year] if names_month => is_day(day) and is_year(year)
    [first, second] => word.ends_with("{first}/{second}") and are_day_and_month(first, second)
    [year, month, day] if is_full_year(year) => are_day_and_month(day, month)
    [first, second, year] => are_day_and_month(first, second) and is_year(year)
    else => false
  }
}

fn are_day_and_month(first: Str, second: Str) -> Bool {
  (is_day(first) and is_between(second, 1, 12)) or (is_between(first, 1, 12) and is_day(second))
}

fn is_day(word: Str) -> Bool {
  number = ["st", "nd", "rd", "th"].filter_map(ending => word.strip_suffix(ending)).first()
  is_between(number else word, 1, 31)
}

fn is_year(word: Str) -> Bool {
  is_full_year(word) or (word.size == 2 and is_between(word, 0, 99))
}

fn is_full_year(word: Str) -> Bool { is_between(word, 2000, 2099) }

fn is_between(word: Str, low: Int, high: Int) -> Bool {
  word.parse_digits(10) is some(number) and low <= number <= high
}
