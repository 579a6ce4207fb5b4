// Recognizes loose names, such as "RMP STKS" or "briskit, rolled". Where a label could mean two
// things it gives no answer, since the butcher would rather be asked than be told wrongly.

import ./lots
import ./words
import ./yields { Yields }

// A shop's sheet may list other meats too, and "lamb rump" mustn't be put down to a beef rump.
const other_meats: List<Text> = [
  "pork", "lamb", "mutton", "hogget", "veal", "venison", "goat", "chicken", "turkey", "duck",
]

// A label with one of these is left to choose, unless it's in the name that matches, as in "salmon
// cut" or "T-bones". Waste counts only on the cutting sheet, since a piece may come "fat on".
const other_foods: List<Text> = ["salmon", "cod", "haddock", "fish", "bacon", "ham", "gammon"]
const waste_words: List<Text> = ["fat", "bone", "trim", "trimming", "waste"]

// Shorter words are too easily one slip from another, as "skin" is from "shin".
const shortest_corrected_word = 5

// What a word begins with once it's joined to the "no" or "without" before it.
const denied = "no "

// One of the names that a row of the table goes by.
data Name { row: Text, words: List<Text> }

// The names of the table's primals, or of its cuts, made ready to look up many labels.
pub type Glossary {
  names: List<Name>,
  vocabulary: List<Text>,
  trim_rows: List<Text>,
  warning_words: List<Text>,
}

pub fn of_primals(yields: Yields) -> Glossary {
  glossary(
    yields.primals.keys().flat_map(row => names_of(row, yields.primals[row].other_names)),
    [],
    other_foods,
  )
}

pub fn of_cuts(yields: Yields) -> Glossary {
  rows = yields.cuts.keys()
  names = rows.flat_map(row => names_of(row, yields.cuts[row].other_names))
  glossary(names, rows.filter(row => yields.is_from_trim(row)), other_foods + waste_words)
}

fn glossary(names: [Name], trim_rows: [Text], warning_words: [Text]) -> Glossary {
  // "Taste" and "paste" aren't slips.
  corrected_warnings = warning_words.filter(word => word != "waste")
  name_words = names.flat_map(name => name.words).filter(word => not word.starts_with(denied))
  vocabulary = distinct(name_words + other_meats + corrected_warnings)
  Glossary { names, vocabulary, trim_rows, warning_words }
}

pub fn Glossary.look_up(self, label: Str) -> Text? {
  spelled = words_of(label)
  written =
    spelled.map(word => if @warning_words.has(word) { word } else { corrected(word, @vocabulary) })
  found = @names_in(written)
  row = try @row_of(found)

  // What looks like a slip may be an ordinary word, as in "Skirt for pasties", so it never decides.
  for reading in [spelled, written.map(word => @without_remembered_slip(word, found))] {
    if reading == written { continue }
    named = @names_in(reading)
    if not named.is_empty() and @row_of(named) != row { return none }
  }

  // "Bones" are waste, but meat "on the bone" isn't.
  has_bones = with_denials_joined(words.with_plurals(label)).has("bones")
  warnings = written.filter(word => @warning_words.has(word) and (word != "bone" or has_bones))
  matching = found.filter(name => name.row == row).flat_map(name => name.words)
  if has_all(matching, warnings) { row } else { none }
}

fn Glossary.row_of(self, found: [Name]) -> Text? {
  rows = distinct(found.map(name => name.row))

  // "Rump steak mince" names two cuts, and is mince.
  only(if rows.size > 1 { rows.filter(row => @trim_rows.has(row)) } else { rows })
}

// Remembering "rump mnce" makes "mnce" a known word, but it's still a slip in "chuck mnce". Such a
// word is only in names that include a shorter one, and none of those was `found`.
fn Glossary.without_remembered_slip(self, word: Str, found: [Name]) -> Text {
  if found.any(name => name.words.has(word)) { return word }
  having = @names.filter(name => name.words.has(word))
  is_doubted =
    not having.is_empty() and having.all(name => @names.any(other => name.extends(other)))
  if is_doubted { corrected(word, @vocabulary.filter(known => known != word)) } else { word }
}

// Leaves out the lot numbers and the counts, which will be different next week, and what's denied.
pub fn lasting_part(label: Str) -> Text {
  looked_for = words_of(label)
  var lasting = List<Text>(), previous = ""
  for written in lots.read(label.replace("%", "% ")).other_words {
    pieces = words.with_plurals(written)
    var kept = List<Text>()
    for piece in pieces {
      // In "order no 4471 oxtail", it's the lot that follows "no".
      is_denied = is_denial(previous) and has_all(looked_for, words_of("no {piece}"))
      if not is_denied and not is_denial(piece) { kept.push(piece) }
      previous = piece
    }

    if is_passing(written) { continue }
    if kept == pieces { lasting.push(written) } else { lasting.append(kept) }
  }

  lasting.join(" ")
}

fn is_passing(word: Str) -> Bool { word == "x" or word.bytes.any(byte => byte.is_digit()) }

fn words_of(text: Str) -> List<Text> { with_denials_joined(words.of(text)) }

// "Rump without cap" becomes "rump" and "no cap". So the cap is passed over, unless a name in the
// table says "no cap" too.
fn with_denials_joined(written: [Text]) -> List<Text> {
  var joined = List<Text>(), is_denied = false
  for word in written {
    if not is_denial(word) {
      joined.push(if is_denied { "{denied}{word}" } else { word })
    }

    is_denied = is_denial(word)
  }

  joined
}

fn is_denial(word: Str) -> Bool { word is "no" | "without" }

fn names_of(row: Text, other_names: [Text]) -> List<Name> {
  var names = other_names.map(name => Name { row, words: words_of(name) })
  names.push(Name { row, words: words_of(row) })
  names.filter(name => not name.words.is_empty())
}

// A name is found if the label has all its words, in any order. It gives way to a longer name that
// includes it, as "rump" does to "rump cap".
fn Glossary.names_in(self, written: [Text]) -> List<Name> {
  meats = written.filter(word => other_meats.has(word))
  found = @names.filter(name => has_all(written, name.words) and has_all(name.words, meats))
  found.filter(name => not found.any(other => other.extends(name)))
}

fn Name.extends(self, other: Name) -> Bool {
  @words.size > other.words.size and has_all(@words, other.words)
}

fn corrected(word: Str, vocabulary: [Text]) -> Text {
  if vocabulary.has(word) { return word }

  near = vocabulary.filter(
    known => known.size >= shortest_corrected_word and words.is_one_slip_from(word, known)
  )
  only(near) else word
}

fn has_all(texts: [Text], wanted: [Text]) -> Bool { wanted.all(text => texts.has(text)) }

fn distinct(texts: [Text]) -> List<Text> { Map.of(texts, text => (text, true)).keys() }

fn only(texts: [Text]) -> Text? {
  if texts is [text] { text } else { none }
}
