// Finds the lot numbers in a label, or among the words of a line that has no label yet.

import ./dates { is_month }
import ./figures { has_number, is_whole }

// A label's words, in lower case. `listed` repeats those of its lots that are short and just follow
// another, as the 8 does in "lot 7 and 8". `other_words` have nothing to do with a lot.
pub data Reading { lots: List<Text> = [], listed: List<Text> = [], other_words: List<Text> = [] }

pub fn read(label: Str) -> Reading {
  lower = label.lower_ascii()
  if could_join(lower) {
    return read_lists(with_lists_opened(lower.words().list())).reading
  }

  var reader = Reader {}
  for word in lower.words() { reader.add(word) }
  reader.reading
}

pub fn lots_in(label: Str) -> List<Text> { read(label).lots }

// What one word of a line has to do with lots, going by the line up to that word. A listed lot
// could be a count too, so the 8 in "lot 7 and 8" only `lists_a_lot`, while "7+8" does both.
pub data Role { is_lot: Bool, lists_a_lot: Bool = false, comes_after_a_lot: Bool }

pub fn roles_of(words: [Text]) -> List<Role> {
  lower = words.map(word => word.lower_ascii())
  var reader = Reader {}, roles = List<Role>()
  for word in lower {
    (lots_before, others_before) = (reader.reading.lots.size, reader.reading.other_words.size)
    reader.add(word)
    has_other_number = reader.reading.other_words[others_before..].any(other => has_number(other))
    is_lot = reader.ends_with_lot and has_number(word) and not has_other_number
    roles.push(Role { is_lot, comes_after_a_lot: lots_before > 0 })
  }

  if not lower.any(word => could_join(word)) { return roles }
  opened = with_lists_opened(lower.map(word => word[..]))
  for at in read_lists(opened).after_joiners {
    for step in turning_points(opened.words[at..]) {
      roles[opened.places[at + step]].lists_a_lot = true
    }
  }

  roles
}

// Plain lots

const lot_words: List<Text> = ["#", "lot", "tag", "batch"]

// Taken for a lot, one of these would make "lot number 7" differ from "lot 7".
const filler_words: List<Text> = ["no", "nr", "n°", "num", "number", "code", "ref", "id"]

const joining_marks = ascii_set("-.")

// A number with this many digits is a lot wherever it stands.
const long_number = 4

// In "tag UK 12", the lot is awaited after "tag", and its digits after "UK".
type Awaited = nothing | lot | digits

// Takes words one at a time, in lower case, and never goes back on what it made of one.
type Reader {
  reading: Reading = Reading {},
  ends_with_lot: Bool = false,
  awaited: Awaited = :nothing,
  ends_with_month: Bool = false,
  // This is true after "9 Jan" and "January 9th".
  year_could_follow: Bool = false,
}

fn Reader.add(edit self, written: Str) {
  lots_before = @reading.lots.size
  for at, word in written.split('#') {
    if at > 0 { @classify("#") }
    if not word.is_empty() { @classify(word) }
  }

  @ends_with_lot = @reading.lots.size > lots_before
}

// A lot number follows "#", "lot", "tag" or "batch", or else it's four or more digits.
fn Reader.classify(edit self, word: Str) {
  // The number may touch the word before it, as in "lot7" or "lot no.7".
  digits_at = word.bytes.find_where(byte => byte.is_digit()) else word.size
  (letters, number) = (word[..digits_at].trim_chars(joining_marks), word[digits_at..])
  is_announced = @awaited == :lot or (@awaited == :digits and is_whole(word))
  announces = lot_words.has(letters) or (is_announced and filler_words.has(letters))
  is_year = @year_could_follow and word.size == 4 and word.starts_with("20")

  if announces {
    if not number.is_empty() { @reading.lots.push(number) }
  } else if is_announced or (word.size >= long_number and is_whole(word) and not is_year) {
    @reading.lots.push(word)
  } else {
    @reading.other_words.push(word)
  }

  @awaited = match (number.is_empty(), announces, is_announced) {
    (true, true, _) => :lot
    (true, _, true) => :digits
    else => :nothing
  }

  follows_month = replace(edit @ends_with_month, is_month(word))
  @year_could_follow = @ends_with_month or (follows_month and word[0].is_digit())
}

// Lists of lots

const list_marks = ascii_set(",&+")

// Words in which each joiner of a list stands alone, and the place of the word that each is from.
data Opened { words: List<Text> = [], places: List<Int> = [] }

// `after_joiners` has the places of the words that follow a lot with only joiners between.
data Lists { reading: Reading, after_joiners: List<Int> }

// A whole number is another lot if it follows one with only "and", "&", "+" or a comma between.
fn read_lists(opened: Opened) -> Lists {
  var reader = Reader {}, after_joiners = List<Int>(), joiners = List<Text>()
  for at, word in opened.words {
    if word is "and" | "&" | "+" | "," {
      joiners.push(word)
      continue
    }

    is_after_joiner = reader.ends_with_lot and not joiners.is_empty()
    if is_after_joiner { after_joiners.push(at) }
    if is_after_joiner and listed_number(opened.words[at..]) is some(lot) {
      reader.add("#{lot}")
      if lot.size < long_number { reader.reading.listed.push(lot) }
    } else {
      for joiner in joiners {
        if joiner != "," { reader.add(joiner) }
      }

      reader.add(word)
    }

    joiners.clear()
  }

  for joiner in joiners { reader.add(joiner) }
  Lists { reading: reader.reading, after_joiners }
}

// Makes three words of "7&8", "7+ 8" or "7, 8", but leaves the lot "A&B" and the size in "x 0,5".
fn with_lists_opened(words: [Str]) -> Opened {
  var opened = Opened {}
  for at, written in words {
    if not could_join(written) {
      opened.add(written, at)
      continue
    }

    word = written.trim_suffix(",")
    fields = word.replace("and", "&").split_in(list_marks).map(field => "{field}")
    goes_on = words.get(at + 1) is some(next) and next[0].is_digit()
    is_list = has_digit(word)
      and (fields[0].is_empty() or has_digit(fields[0]))
      and fields[1..].all(
        field => whole_number(field) is not none or (field.is_empty() and goes_on)
      )
      and words[..at] is not [.., "x"]

    // It takes the next word to make a list of "7+8+", so that counts as its place.
    place = if is_list and fields[1..].has("") { at + 1 } else { at }
    spaced = if is_list { fields.join(" , ") } else { "{word}" }
    for part in spaced.words() { opened.add(part, place) }
    if word != written { opened.add(",", place) }
  }

  opened
}

fn Opened.add(edit self, word: Str, place: Int) {
  @words.push(word)
  @places.push(place)
}

fn could_join(text: Str) -> Bool {
  text.bytes.find_in(list_marks) is not none or text.contains("and")
}

// No more words than "8 Jan 4 x 500g" has can bear on whether the first is a lot.
const most_words_that_bear = 5

// The steps at which the first word comes to look like a short listed lot, as more words are read.
// In "8 Jan 9" that's at the 8, and again at the 9, which shows that the 8 needn't be the day.
fn turning_points(words: [Text]) -> List<Int> {
  var points = List<Int>(), was_listed = false
  for step in 0..min(words.size, most_words_that_bear) {
    is_listed = listed_number(words[..step + 1]) is some(lot) and lot.size < long_number
    if is_listed and not was_listed { points.push(step) }
    was_listed = is_listed
  }

  points
}

// The first word, if it's a whole number that isn't a multiplied count or part of a date.
fn listed_number(words: [Text]) -> Text? {
  // The 4 in "9 Jan 4 x 500g" can't be the day.
  date = if words.size > 2 and is_multiplied(words[2..]) { words[..2] } else { words }
  if is_multiplied(words) or dates.surely_starts_date(date) { return none }
  whole_number(words[0])
}

// A label has "each", "per" or "€" joined to the number before it.
fn whole_number(word: Str) -> Text? {
  number = word.trim_suffix("each").trim_suffix("per").trim_suffix("€")
  if is_whole(number) { number } else { none }
}

fn is_multiplied(words: [Text]) -> Bool {
  words is [_, "x", size, ..] and has_digit(size) and not is_whole(size)
}

fn has_digit(word: Str) -> Bool { word.bytes.any(byte => byte.is_digit()) }
