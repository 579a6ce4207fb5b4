// Turns a pasted docket or cutting sheet into pieces or trays.

import unicode
import ./lines { Line, Unread }
import ./meat { Piece, Tray }
import ./names
import ./week { Week }
import ./yields { Yields }

pub type Paper = docket | sheet

// `row` is the primal or the cut that the line was recognized as.
pub data Entry { line: Line, row: Text? }
pub data Skipped { text: Text, why: Unread }
pub data Reading { entries: List<Entry> = [], skipped: List<Skipped> = [] }

pub fn scan(paper: Paper, pasted: Str, yields: Yields) -> Reading {
  // No line is dropped unseen.
  claim result.entries.size + result.skipped.size
    == pasted.lines().count(text => not is_blank(text))
  claim every text in pasted.lines() { is_blank(text) or accounts_for(result, paper, text) }

  glossary = glossary_for(paper, yields)
  var reading = Reading {}
  for text in pasted.lines() {
    if is_blank(text) { continue }
    line = lines.parse(text, is_piece: paper == :docket) catch why {
      reading.skipped.push(Skipped { text, why })
      continue
    }

    reading.entries.push(Entry { line, row: glossary.look_up(line.label) })
  }

  reading
}

// The line is there as it was read, or else it's kept word for word.
spec fn accounts_for(reading: Reading, paper: Paper, text: Str) -> Bool {
  if lines.parse(text, is_piece: paper == :docket) returns line {
    any entry in reading.entries { entry.line == line }
  } else {
    any skipped in reading.skipped { skipped.text == text }
  }
}

pub fn count_lines(pasted: Str) -> Int { pasted.lines().count(text => not is_blank(text)) }

pub fn is_blank(text: Str) -> Bool { unicode.trim(text).is_empty() }

pub fn glossary_for(paper: Paper, yields: Yields) -> names.Glossary {
  match paper {
    :docket => names.of_primals(yields)
    :sheet => names.of_cuts(yields)
  }
}

spec fn as_piece(entry: Entry) -> Piece {
  Piece {
    label: entry.line.label,
    primal: entry.row,
    weight: entry.line.weight,
    bone: none,
    fat: none,
    parts: [],
    uncut: none,
    origin: none,
  }
}

spec fn as_tray(entry: Entry) -> Tray {
  Tray { label: entry.line.label, cut: entry.row, weight: entry.line.weight, shares: [] }
}

pub fn add(edit week: Week, paper: Paper, entries: [Entry]) {
  claim if paper == :docket {
    week.pieces.values() == (old week).pieces.values() + entries.map(entry => as_piece(entry))
      and identical(week.trays, (old week).trays)
  }

  claim if paper == :sheet {
    week.trays.values() == (old week).trays.values() + entries.map(entry => as_tray(entry))
      and identical(week.pieces, (old week).pieces)
  }

  claim every id, piece in (old week).pieces { week.pieces.get(id) == piece }
  claim every id, tray in (old week).trays { week.trays.get(id) == tray }
  claim identical(week.yields, (old week).yields)

  for entry in entries {
    (label, weight) = (entry.line.label, entry.line.weight)
    match paper {
      :docket => week.add_piece(Piece { label, primal: entry.row, weight })
      :sheet => week.add_tray(label, entry.row, weight)
    }
  }
}

// Two trays can be alike, so a line that seems to have been pasted twice is only pointed out.
pub fn is_repeat(week: Week, paper: Paper, line: Line) -> Bool {
  match paper {
    :docket =>
      week.pieces.any((_, piece) => piece.label == line.label and piece.weight == line.weight)
    :sheet => week.trays.any((_, tray) => tray.label == line.label and tray.weight == line.weight)
  }
}
