// Finds the lot numbers in a label.

import ./dates { is_month }
import ./figures { is_whole }

const lot_words: List<Text> = ["#", "lot", "tag", "batch"]
const joining_marks = ascii_set("-.")
const list_marks = ascii_set(",&+")

// A number with this many digits is a lot wherever it stands.
const long_number = 4

// Taken for a lot, one of these would make "lot number 7" differ from "lot 7".
const filler_words: List<Text> = ["no", "nr", "n°", "num", "number", "code", "ref", "id"]

pub fn lots_in(label: Str) -> List<Text> { plain_lots_in(spelled_out(label)) }

// A listed lot, such as the 8 in "lot 7 and 8", could be a count too. A plain one couldn't.
pub fn plain_lots_in(label: Str) -> List<Text> { split_label(label).0 }

pub fn listed_lots_in(label: Str) -> List<Text> { read_lists(label).1 }

// Makes every lot a plain one, so that "lot 7 and 8" becomes "lot 7 #8".
pub fn spelled_out(label: Str) -> Text { read_lists(label).0 }

// A listed lot is among these, unless the label has been spelled out.
pub fn words_beside_lots(label: Str) -> List<Text> { split_label(label).1 }

// Returns the lots, and the words that have nothing to do with them, in lower case.
// A lot number follows "#", "lot", "tag" or "batch", or else it's four or more digits.
fn split_label(label: Str) -> (List<Text>, List<Text>) {
  spaced = label.lower_ascii().replace("#", " # ")
  words = spaced.words().list()
  var lots = List<Text>(), others = List<Text>(), is_announced = false
  for at, word in words {
    // The number may touch the word before it, as in "lot7" or "lot no.7".
    digits_at = word.bytes.find_where(byte => byte.is_digit()) else word.size
    (letters, number) = (word[..digits_at].trim_chars(joining_marks), word[digits_at..])
    announces = lot_words.has(letters) or (is_announced and filler_words.has(letters))
    is_long_number =
      word.size >= long_number and is_whole(word) and not ends_with_year(words[..at + 1])

    if announces and not number.is_empty() { lots.push(number) }
    if (is_announced and not announces) or is_long_number { lots.push(word) }
    if not (announces or is_announced or is_long_number) { others.push(word) }

    // In "tag UK 12" the lot goes on after its letters.
    goes_on = is_announced and words.get(at + 1) is some(next) and is_whole(next)
    is_announced = number.is_empty() and (announces or goes_on)
  }

  (lots, others)
}

// Returns the label spelled out, and its listed lots. Those are short whole numbers that follow a
// lot with only "and", "&", "+" or a comma between.
fn read_lists(label: Str) -> (Text, List<Text>) {
  lower = label.lower_ascii()
  if lower.bytes.find_in(list_marks) is none and not lower.contains("and") { return (lower, []) }

  words = with_lists_opened(lower.words().list())
  var spelled = List<Text>(), listed = List<Text>(), joiners = List<Text>()
  for at, word in words {
    if word is "and" | "&" | "+" | "," {
      joiners.push(word)
      continue
    }

    if not joiners.is_empty()
        and listed_number(words[at..]) is some(lot)
        and ends_with_lot(spelled) {
      spelled.push("#{lot}")
      if lot.size < long_number { listed.push(lot) }
    } else {
      spelled.append(joiners.filter(joiner => joiner != ",") + [word])
    }

    joiners.clear()
  }

  ((spelled + joiners).join(" "), listed)
}

// Makes three words of "7&8", "7+ 8" or "7, 8", but leaves the lot "A&B" and the size in "x 0,5".
fn with_lists_opened(words: [Str]) -> List<Text> {
  var opened = List<Text>()
  for at, written in words {
    word = written.trim_suffix(",")
    fields = word.replace("and", "&").split_in(list_marks).map(field => "{field}")
    goes_on = words.get(at + 1) is some(next) and next[0].is_digit()
    is_list = has_digit(word)
      and (fields[0].is_empty() or has_digit(fields[0]))
      and fields[1..].all(
        field => whole_number(field) is not none or (field.is_empty() and goes_on)
      )
      and words[..at] is not [.., "x"]

    spaced = if is_list { fields.join(" , ") } else { "{word}" }
    opened.append(spaced.words().list().map(part => "{part}"))
    if word != written { opened.push(",") }
  }

  opened
}

// The first word, if it's a whole number that isn't a multiplied count or part of a date.
fn listed_number(words: [Text]) -> Text? {
  // The 4 in "9 Jan 4 x 500g" can't be the day.
  date = if words.size > 2 and is_multiplied(words[2..]) { words[..2] } else { words }
  if is_multiplied(words) or dates.surely_starts_date(date) { return none }
  whole_number(words[0])
}

// A label has "each", "per" or "€" joined to the number before it.
fn whole_number(word: Str) -> Text? {
  number = word.trim_suffix("each").trim_suffix("per").trim_suffix("€")
  if is_whole(number) { number } else { none }
}

fn is_multiplied(words: [Text]) -> Bool {
  words is [_, "x", size, ..] and has_digit(size) and not is_whole(size)
}

fn ends_with_lot(words: [Text]) -> Bool {
  not words.is_empty()
    and plain_lots_in(words.join(" ")).size > plain_lots_in(words[..words.size - 1].join(" ")).size
}

// This is true of "9 Jan 2027" and "January 9th 2027".
fn ends_with_year(words: [Str]) -> Bool {
  [.., previous, year] = words else return false
  follows_day = words is [.., month, _, _] and is_month(month) and previous[0].is_digit()
  year.size == 4 and year.starts_with("20") and (is_month(previous) or follows_day)
}

fn has_digit(word: Str) -> Bool { word.bytes.any(byte => byte.is_digit()) }
