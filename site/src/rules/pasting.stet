// Turns a pasted docket or cutting sheet into pieces or trays.

import unicode
import ./lines { Line, Unread }
import ./meat { Piece }
import ./names
import ./week { Week }
import ./yields { Yields }

pub type Paper = docket | sheet

// `row` is the primal or the cut that the line was recognized as.
pub data Entry { line: Line, row: Text? }
pub data Skipped { text: Text, why: Unread }
pub data Reading { entries: List<Entry> = [], skipped: List<Skipped> = [] }

pub fn scan(paper: Paper, pasted: Str, yields: Yields) -> Reading {
  // No line is dropped unseen.
  claim result.entries.size + result.skipped.size
    == pasted.lines().count(text => not is_blank(text))

  glossary = glossary_for(paper, yields)
  var reading = Reading {}
  for text in pasted.lines() {
    if is_blank(text) { continue }
    line = lines.parse(text) catch why {
      reading.skipped.push(Skipped { text, why })
      continue
    }

    reading.entries.push(Entry { line, row: glossary.look_up(line.label) })
  }

  reading
}

fn is_blank(text: Str) -> Bool { unicode.trim(text).is_empty() }

pub fn glossary_for(paper: Paper, yields: Yields) -> names.Glossary {
  match paper {
    :docket => names.of_primals(yields)
    :sheet => names.of_cuts(yields)
  }
}

pub fn add(edit week: Week, paper: Paper, entries: [Entry]) {
  for entry in entries {
    (label, weight) = (entry.line.label, entry.line.weight)
    match paper {
      :docket => week.add_piece(Piece { label, primal: entry.row, weight })
      :sheet => week.add_tray(label, entry.row, weight)
    }
  }
}

// Two trays can be alike, so a line that seems to have been pasted twice is only pointed out.
pub fn is_repeat(week: Week, paper: Paper, line: Line) -> Bool {
  match paper {
    :docket =>
      week.pieces.any((_, piece) => piece.label == line.label and piece.weight == line.weight)
    :sheet => week.trays.any((_, tray) => tray.label == line.label and tray.weight == line.weight)
  }
}
