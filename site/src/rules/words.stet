// Reduces a name to words that can be compared, however it was capitalized or punctuated.

import text_search

// "Côtes de BOEUF (2)" becomes "cote", "de", "boeuf" and "2".
pub fn of(text: Str) -> List<Text> { with_plurals(text).map(word => singular(word)) }

pub fn with_plurals(text: Str) -> List<Text> {
  var spaced = ""
  for character in text_search.fold(text).chars {
    match character {
      '\'' | '’' => {}
      '\u{0}'..='/' | ':'..='@' | '['..='`' | '{'..='¿' | '\u{2000}'..='\u{206f}' => spaced.add(" ")
      else => spaced.push_char(character)
    }
  }

  spaced.words().list().map(word => "{word}")
}

fn singular(word: Str) -> Text {
  if word.size > 3 { word.strip_suffix("s") else word } else { word }
}

// Whether one letter was left out, added or changed, or two neighbors were swapped.
pub fn is_one_slip_from(typed: [u8], meant: [u8]) -> Bool {
  shorter = min(typed.size, meant.size)
  var start = 0, end = 0
  while start < shorter and typed[start] == meant[start] { start += 1 }
  while start + end < shorter and typed[typed.size - 1 - end] == meant[meant.size - 1 - end] {
    end += 1
  }

  match (typed[start..typed.size - end], meant[start..meant.size - end]) {
    ([], [_]) | ([_], []) | ([_], [_]) => true
    ([a, b], [c, d]) => a == d and b == c
    else => false
  }
}

expect of("Côtes de BOEUF (2)") == ["cote", "de", "boeuf", "2"]
expect of("Jacob’s\u{a0}ladder") == ["jacob", "ladder"]
expect is_one_slip_from(each("briskt", "briskett", "briscet", "birsket"), "brisket")
expect not is_one_slip_from(each("brisket", "biscuit", "brisk", ""), "brisket")
