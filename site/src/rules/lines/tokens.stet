// Splits a line into tokens. A token is a word, or a number together with its unit or price sign.

import unicode
import ../dates
import ../figures { has_unit, is_number, is_whole }
import ../weight
import ./vocabulary { number_endings, price_signs }

// "Rump, 6.42 kg" has the words "Rump", "6.42" and "kg", and the tokens "Rump" and "6.42kg".
// `commas` has the places of the tokens that had a comma after them.
pub data SplitLine { text: Text, words: List<Text>, tokens: List<Text>, commas: List<Int> }

data Word { text: Text, follows_comma: Bool = false }

pub fn split(text: Str) -> SplitLine { joined(text, with_weights_freed(words_in(text))) }

// The same line, as if it had been split into these words.
pub fn SplitLine.with_words(self, words: [Text]) -> SplitLine {
  joined(@text, words.map(text => Word { text }))
}

pub fn SplitLine.places(self) -> List<Int> { List.filled_by(@tokens.size, at => at) }

// This is empty past the last token.
pub fn SplitLine.token_after(self, at: Int) -> Str { @tokens.get(at + 1) else "" }

// Cells

const cell_borders = ascii_set("\t;|")

pub fn cells_in(text: Str) -> List<Str> { text.split_in(cell_borders) }

// Closes the spaces that don't part words, as those in ". . ." and "£ 8" don't.
pub fn closed_up(cell: Str) -> Text { with_price_joined(with_dots_joined(cell)) }

// Closes up ". . .6kg", but not "stk. .6kg", whose first dot ends a word.
fn with_dots_joined(cell: Str) -> Text {
  if cell.bytes.count(byte => byte == '.') < 2 { return cell }

  written = unicode.words(cell)
  var joined = ""
  for at, word in written {
    is_in_row = at > 0 and written[at - 1] == "." and word.starts_with(".")
    joined.add(if at == 0 or is_in_row { "{word}" } else { " {word}" })
  }

  joined
}

// A sign belongs to the number in its own cell, and not to one in the next.
fn with_price_joined(cell: Str) -> Text {
  match unicode.words(cell) {
    [sign, amount] if sign is "£" | "$" | "€" and is_number(amount) => "{sign}{amount}"
    [amount, sign] if sign is "£" | "$" | "€" and is_number(amount) => "{amount}{sign}"
    else => cell
  }
}

// Words

const alphanumerics = ascii_set_where(byte => byte is '0'..='9' | 'a'..='z' | 'A'..='Z')
const date_breaks = ascii_set("\t;|():")

fn words_in(text: Str) -> List<Word> {
  borders = text.bytes.filter(byte => cell_borders.has(byte))

  // The gap has the marks that have come since the last word with a letter or a digit.
  var words = List<Word>(), gap = ""
  for at, cell in cells_in(text) {
    if at > 0 { gap.push(borders[at - 1]) }
    for piece in with_marks_apart(closed_up(cell)).words() {
      if piece != "," and not piece.chars.any(is_separator) {
        follows_comma = not words.is_empty() and counts_as_comma(gap, piece)
        words.push(Word { text: piece, follows_comma })
      }

      if piece.bytes.find_in(alphanumerics) is none { gap.add(piece) } else { gap.clear() }
    }
  }

  words
}

// Only a comma gets into a label, so one also stands for the bracket in "lot 7 and 8 (Jan 2027)",
// which shows that the 8 isn't the day.
fn counts_as_comma(gap: Str, word: Str) -> Bool {
  breaks_a_date = gap.bytes.find_in(date_breaks) is not none and dates.is_month(word.lower_ascii())
  alphanumerics.has(word[0]) and (gap.trim().ends_with(",") or breaks_a_date)
}

// Puts spaces around each separator, and each comma or x that isn't part of a word.
fn with_marks_apart(cell: Str) -> Text {
  var spaced = ""
  for character in with_rows_of_dots_shortened(cell).chars {
    match character {
      '×' => spaced.add(" x ")
      _ if is_separator(character) => spaced.add(" {character} ")
      else => spaced.push_char(character)
    }
  }

  unicode.words(spaced).map(word => pulled_apart(word)).join(" ")
}

// A row of dots becomes one "…", or its last could be taken for a decimal point.
fn with_rows_of_dots_shortened(cell: Str) -> Text {
  if not cell.contains("..") and not cell.contains("…") { return cell }

  var dotted = cell.replace("…", "..")
  while dotted.contains("...") { dotted = dotted.replace("...", "..") }
  dotted.replace("..", "…")
}

// These part words, as a space does, and so do most commas.
fn is_separator(character: Char) -> Bool { character is '"' | '(' | ')' | '=' | ':' | '…' }

// Opens up "Rump,6.42", "4x500g" and "kg.", but not "6,42".
fn pulled_apart(written: Str) -> Text {
  word = written.trim_suffix(".")
  var opened = List<u8>()
  for at, byte in word.bytes {
    follows_digit = at > 0 and word[at - 1].is_digit()
    is_among_digits = follows_digit and at + 1 < word.size and word[at + 1].is_digit()
    match byte {
      ',' if word.has('.') or not is_among_digits => opened.extend(" , ")
      'x' | 'X' if follows_digit => opened.extend(" x ")
      else => opened.push(byte)
    }
  }

  if word != written { opened.extend(" …") }
  opened.utf8_lossy()
}

// Parts a weight from an x that touches it, as in "500gx8", "500 gx8" or "8 x500g".
fn with_weights_freed(words: [Word]) -> List<Word> {
  var freed = List<Word>()
  for at, word in words {
    (previous, next) = (words[..at].last()?.text else "", words.get(at + 1)?.text else "")
    pieces = freed_from_times(previous, word.text, next) else [word.text]
    for place, text in pieces {
      freed.push(Word { text, follows_comma: word.follows_comma and place == 0 })
    }
  }

  freed
}

fn freed_from_times(previous: Str, word: Str, next: Str) -> List<Text>? {
  times = try word.bytes.find_where(byte => byte is 'x' | 'X')
  (left, right) = (word[..times], word[times + 1..])
  ends_weight = (has_unit(left) or spell_a_weight(previous, left)) and is_number(right)
  starts_weight =
    left.is_empty() and is_whole(previous) and (has_unit(right) or spell_a_weight(right, next))
  if not ends_weight and not starts_weight { return none }

  pieces: List<Text> = [left, word[times..times + 1], right]
  pieces.filter(piece => not piece.is_empty())
}

fn spell_a_weight(number: Str, unit: Str) -> Bool {
  is_number(number) and has_unit("{number} {unit}")
}

// Tokens

// Puts each number together with its unit or its price sign.
fn joined(text: Str, words: [Word]) -> SplitLine {
  texts = words.map(word => word.text)
  var tokens = List<Text>(), commas = List<Int>()
  for at, word in words {
    if tokens.last() is some(last)
        and belong_together(last, word.text)
        and not is_count_then_price(tokens, texts[at..]) {
      tokens[tokens.size - 1].add(word.text)
    } else {
      if word.follows_comma { commas.push(tokens.size - 1) }
      tokens.push(word.text)
    }
  }

  SplitLine { text, words: texts, tokens, commas }
}

fn belong_together(first: Str, second: Str) -> Bool {
  unit = second.lower_ascii()

  // In "8.50 $ Skirt" the sign ends a price, and mustn't take the name or a lot number with it.
  if first is "£" | "$" and unit.bytes is ['a'..='z' | '#', ..] { return false }

  is_unit = weight.unit_named(unit) is not none or number_endings.has(unit)
  price_signs.has(first) or (is_number(first) and is_unit)
}

// In "500g x 8 € 4.50", the sign goes with the price and not with the count.
fn is_count_then_price(tokens: [Text], following: [Text]) -> Bool {
  [.., size, "x" | "X", count] = tokens else return false
  has_unit(size) and is_whole(count) and following is ["€", price, ..] and is_number(price)
}
