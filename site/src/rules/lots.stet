// Finds the lot numbers in a label.

import ./dates { is_month }

const lot_words: List<Text> = ["#", "lot", "tag", "batch"]
const joining_marks = ascii_set("-.")

// Taken for a lot, one of these would make "lot number 7" differ from "lot 7".
const filler_words: List<Text> = ["no", "nr", "n°", "num", "number", "code", "ref", "id"]

pub fn lots_in(label: Str) -> List<Text> { split_label(label).0 }

pub fn words_beside_lots(label: Str) -> List<Text> { split_label(label).1 }

// Returns the lots, and the words that have nothing to do with them, in lower case.
// A lot number follows "#", "lot", "tag" or "batch", or else it's four or more digits.
fn split_label(label: Str) -> (List<Text>, List<Text>) {
  spaced = label.lower_ascii().replace("#", " # ")
  words = spaced.words().list()
  var lots = List<Text>(), others = List<Text>(), is_announced = false
  for at, word in words {
    // The number may touch the word before it, as in "lot7" or "lot no.7".
    digits_at = word.bytes.find_where(byte => byte.is_digit()) else word.size
    (letters, number) = (word[..digits_at].trim_chars(joining_marks), word[digits_at..])
    announces = lot_words.has(letters) or (is_announced and filler_words.has(letters))
    is_long_number = word.size >= 4 and is_whole(word) and not ends_with_year(words[..at + 1])

    if announces and not number.is_empty() { lots.push(number) }
    if (is_announced and not announces) or is_long_number { lots.push(word) }
    if not (announces or is_announced or is_long_number) { others.push(word) }

    // In "tag UK 12" the lot goes on after its letters.
    goes_on = is_announced and words.get(at + 1) is some(next) and is_whole(next)
    is_announced = number.is_empty() and (announces or goes_on)
  }

  (lots, others)
}

// This is true of "9 Jan 2027" and "January 9th 2027".
fn ends_with_year(words: [Str]) -> Bool {
  [.., previous, year] = words else return false
  follows_day = words is [.., month, _, _] and is_month(month) and previous[0].is_digit()
  year.size == 4 and year.starts_with("20") and (is_month(previous) or follows_day)
}

fn is_whole(word: Str) -> Bool { word.bytes.all(byte => byte.is_digit()) }
