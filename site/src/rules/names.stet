// Recognizes loose names, such as "RMP STKS" or "briskit, rolled". Where a label could mean two
// things it gives no answer, since the butcher would rather be asked than be told wrongly.

import ./lots
import ./words
import ./yields { Yields }

// A shop's sheet may list other meats too, and "lamb rump" mustn't be put down to a beef rump.
const other_meats: List<Text> = [
  "pork", "lamb", "mutton", "hogget", "veal", "venison", "goat", "chicken", "turkey", "duck",
]

// A label with such a word is left to choose, unless it's in the name that matches, as in "salmon
// cut" or "T-bones".
data Warning { word: Text, forgives_a_slip: Bool = true, needs_plural: Bool = false }

const other_foods: List<Warning> =
  ["salmon", "cod", "haddock", "fish", "bacon", "ham", "gammon"].map(word => Warning { word })

// These count only on the cutting sheet, since a piece may come "fat on".
const kinds_of_waste: List<Warning> = [
  Warning { word: "fat" },
  Warning { word: "trim" },
  Warning { word: "trimming" },
  // "Bones" are waste, but meat "on the bone" isn't.
  Warning { word: "bone", needs_plural: true },
  // "Taste" and "paste" aren't slips.
  Warning { word: "waste", forgives_a_slip: false },
]

// One of the names that a row of the table goes by.
data Name { row: Text, words: List<Text> }

// The names of the table's primals, or of its cuts, made ready to look up many labels. A slip is
// corrected to a word of the vocabulary.
pub type Glossary {
  names: List<Name>,
  vocabulary: List<Text>,
  trim_rows: List<Text>,
  warnings: List<Warning>,
}

pub fn of_primals(yields: Yields) -> Glossary {
  glossary(
    yields.primals.keys().flat_map(row => names_of(row, yields.primals[row].other_names)),
    [],
    other_foods,
  )
}

pub fn of_cuts(yields: Yields) -> Glossary {
  rows = yields.cuts.keys()
  names = rows.flat_map(row => names_of(row, yields.cuts[row].other_names))
  glossary(names, rows.filter(row => yields.is_from_trim(row)), other_foods + kinds_of_waste)
}

fn glossary(names: [Name], trim_rows: [Text], warnings: [Warning]) -> Glossary {
  name_words = names.flat_map(name => name.words).filter(word => not word.starts_with(denied))
  warning_words = warnings.filter(warning => warning.forgives_a_slip).map(warning => warning.word)
  vocabulary = distinct(name_words + other_meats + warning_words)
  Glossary { names, vocabulary, trim_rows, warnings }
}

fn names_of(row: Text, other_names: [Text]) -> List<Name> {
  var names = other_names.map(name => Name { row, words: words_of(name) })
  names.push(Name { row, words: words_of(row) })
  names.filter(name => not name.words.is_empty())
}

pub fn Glossary.look_up(self, label: Str) -> Text? {
  as_typed = words_of(label)
  corrected = as_typed.map(word => @correct(word))
  found = @names_in(corrected)
  row = try @row_of(found)

  if @turns_on_a_slip(row, as_typed, corrected, found) { return none }
  if @is_warned_against(row, label, corrected, found) { return none }
  row
}

// Finding names

// A name is found if the label has all its words, in any order. It gives way to a longer name that
// includes it, as "rump" does to "rump cap".
fn Glossary.names_in(self, reading: [Text]) -> List<Name> {
  meats = reading.filter(word => other_meats.has(word))
  found = @names.filter(name => has_all(reading, name.words) and has_all(name.words, meats))
  found.filter(name => not found.any(other => other.extends(name)))
}

fn Name.extends(self, other: Name) -> Bool {
  @words.size > other.words.size and has_all(@words, other.words)
}

fn Glossary.row_of(self, found: [Name]) -> Text? {
  rows = distinct(found.map(name => name.row))

  // "Rump steak mince" names two cuts, and is mince.
  only(if rows.size > 1 { rows.filter(row => @trim_rows.has(row)) } else { rows })
}

// Slips

// Shorter words are too easily one slip from another, as "skin" is from "shin".
const shortest_corrected_word = 5

fn Glossary.correct(self, word: Str) -> Text {
  if @warning_for(word) is none { nearest(word, @vocabulary) } else { word }
}

// This is the word itself, unless it's unknown and one slip from just one known word.
fn nearest(word: Str, vocabulary: [Text]) -> Text {
  if vocabulary.has(word) { return word }

  near = vocabulary.filter(
    known => known.size >= shortest_corrected_word and words.is_one_slip_from(word, known)
  )
  only(near) else word
}

// What looks like a slip may be an ordinary word, as in "Skirt for pasties", so it never decides.
// The label mustn't name another row with no slip corrected, or with remembered ones corrected too.
fn Glossary.turns_on_a_slip(
  self,
  row: Str,
  as_typed: [Text],
  corrected: [Text],
  found: [Name],
) -> Bool {
  fully_corrected = corrected.map(word => @without_remembered_slip(word, found))
  (as_typed != corrected and @names_other_than(row, as_typed))
    or (fully_corrected != corrected and @names_other_than(row, fully_corrected))
}

fn Glossary.names_other_than(self, row: Str, reading: [Text]) -> Bool {
  named = @names_in(reading)
  not named.is_empty() and @row_of(named) != row
}

// Remembering "rump mnce" makes "mnce" a known word, but it's still a slip in "chuck mnce". Such a
// word is only in names that include a shorter one, and none of those was `found`.
fn Glossary.without_remembered_slip(self, word: Str, found: [Name]) -> Text {
  if found.any(name => name.words.has(word)) { return word }
  having = @names.filter(name => name.words.has(word))
  is_doubted =
    not having.is_empty() and having.all(name => @names.any(other => name.extends(other)))
  if is_doubted { nearest(word, @vocabulary.filter(known => known != word)) } else { word }
}

// Warnings

fn Glossary.warning_for(self, word: Str) -> read Warning? {
  @warnings.first_where(warning => warning.word == word)
}

// Whether the label has a warning's word that isn't in one of the row's names that were found.
fn Glossary.is_warned_against(
  self,
  row: Str,
  label: Str,
  corrected: [Text],
  found: [Name],
) -> Bool {
  plurals = with_denials_joined(words.with_plurals(label))
  corrected.any(
    word => @warning_for(word) is some(warning)
      and (not warning.needs_plural or plurals.has("{word}s"))
      and not found.any(name => name.row == row and name.words.has(word))
  )
}

// "No" and "without"

// What a word begins with once it's joined to the "no" or "without" before it.
const denied = "no "

// In "Rump without cap", "without" is no word of its own, and "cap" is "no cap". So the cap is
// passed over, unless a name in the table says "no cap" too.
fn meaning_of(word: Str, previous: Str) -> Text? {
  match (previous, word) {
    (_, "no" | "without") => none
    ("no" | "without", _) => "{denied}{word}"
    else => word
  }
}

fn with_denials_joined(written: [Text]) -> List<Text> {
  var joined = List<Text>()
  for at, word in written {
    if meaning_of(word, written[..at].last() else "") is some(meaning) { joined.push(meaning) }
  }

  joined
}

fn words_of(text: Str) -> List<Text> { with_denials_joined(words.of(text)) }

// Remembering a name

// Leaves out the lot numbers and the counts, which will be different next week, and what's denied.
pub fn lasting_part(label: Str) -> Text {
  looked_for = words_of(label)
  var lasting = List<Text>(), previous = ""
  for written in lots.read(label.replace("%", "% ")).other_words {
    pieces = words.with_plurals(written)
    var kept = List<Text>()
    for piece in pieces {
      if is_lasting(piece, previous, looked_for) { kept.push(piece) }
      previous = piece
    }

    if is_passing(written) { continue }
    if kept == pieces { lasting.push(written) } else { lasting.append(kept) }
  }

  lasting.join(" ")
}

// Without its lot, "order no 4471 oxtail" seems to deny the oxtail. The whole label's words, which
// are `looked_for`, show that it doesn't.
fn is_lasting(word: Str, previous: Str, looked_for: [Text]) -> Bool {
  meaning = meaning_of(word, previous) else return false
  meaning == word or not has_all(looked_for, words_of(meaning))
}

fn is_passing(word: Str) -> Bool { word == "x" or word.bytes.any(byte => byte.is_digit()) }

// Lists of text

fn has_all(texts: [Text], wanted: [Text]) -> Bool { wanted.all(text => texts.has(text)) }

fn distinct(texts: [Text]) -> List<Text> { Map.of(texts, text => (text, true)).keys() }

fn only(texts: [Text]) -> Text? {
  if texts is [text] { text } else { none }
}
