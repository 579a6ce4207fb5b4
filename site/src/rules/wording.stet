// The sentences that the page builds from the week's figures.

import ./meat { Piece, PieceId, TrayId, letter }
import ./pasting
import ./verdict { Verdict }
import ./week { Refusal, Week }
import ./weight { kg }

const gone = "That piece or tray is no longer on the form."

pub fn refusal(why: Refusal, week: Week) -> Text {
  reason = match why {
    :cannot_yield(piece, tray) => cannot_yield(week, piece, tray) else gone
    :breaks_match(piece, tray) => "{tray_name(week, tray)} is matched to {piece_name(week, piece)}, which then couldn't yield it. Unmatch the tray first."
    :over_shared(shared, weight) => "The shares come to {kg(shared)}, which is {kg(shared - weight)} more than a tray of {kg(weight)} holds."
    :not_a_part(piece, primal) => not_a_part(week, piece, primal) else gone
    :breaks_part(piece, primal) => "{piece_name(week, piece)} has a part in the cold room, {primal}, which then couldn't have come from it. Remove the part first."
    :not_cut_yet(piece) => not_cut_yet(week, piece)
    :already_cut(piece) => already_cut(week, piece) else gone
    :needs_primal(piece) => needs_primal(week, piece)
    :breaks_mark(piece) =>
      "{piece_name(week, piece)} is marked “Not cut yet”, so its primal has to stay in the table."
    :brought_forward(piece) => "{piece_name(week, piece)} was brought forward at what a closed week had in the cold room, so it can't be reweighed or removed."
    :gone => gone
  }

  "{reason} Nothing was changed."
}

fn cannot_yield(week: Week, piece: PieceId, tray: TrayId) -> Text? {
  if (try week.pieces.get(piece)).uncut is not none { return not_cut_yet(week, piece) }
  cut = (try week.trays.get(tray)).cut
    else return "{tray_name(week, tray)} needs its cut chosen first."
  primal = (try week.pieces.get(piece)).primal else return needs_primal(week, piece)

  sources = week.yields.sources_of(cut)
  origin = if sources.is_empty() { "no primal yet" } else { listed(sources, "or") }
  "{primal} can't yield {cut}. In the yield table, that comes from {origin}."
}

fn not_a_part(week: Week, piece: PieceId, part: Str) -> Text? {
  whole = (try week.pieces.get(piece)).primal else return needs_primal(week, piece)
  cut = week.yields.cut_beyond(whole, part) else return "{part} isn't in the yield table."
  "{part} can't be a part of {whole}, which can't yield {cut}."
}

fn not_cut_yet(week: Week, piece: PieceId) -> Text {
  "{piece_name(week, piece)} is marked “Not cut yet”, so nothing can have come off it. Unmark it on its ticket first."
}

fn already_cut(week: Week, id: PieceId) -> Text? {
  piece = try week.pieces.get(id)
  sign = if week.trays.any((_, tray) => tray.share_of(id) > 0) {
    "a tray"
  } else if piece.parts.is_empty() {
    "bone or fat"
  } else {
    "a part"
  }

  "{piece_name(week, id)} has {sign} on its ticket, so it can't be marked “Not cut yet”."
}

fn needs_primal(week: Week, piece: PieceId) -> Text {
  "Piece {piece_name(week, piece)} needs its primal chosen first, on the docket."
}

pub fn nothing_cut(week: Week, piece: PieceId) -> Text {
  "{piece_name(week, piece)} weighs no more than its parts in the cold room, so it has no size to split by. Untick it, or correct its parts."
}

pub fn piece_name(week: Week, id: PieceId) -> Text {
  "{letter(id)} ({week.pieces.get(id)?.label else "removed"})"
}

// Names a piece among others to pick from. Those that are brought forward may share one label.
pub fn choice(id: PieceId, piece: Piece) -> Text {
  if piece.origin is not none and piece.primal is some(primal) {
    return "{letter(id)} · {primal}, from {piece.label}"
  }

  "{letter(id)} · {piece.label}"
}

pub fn tray_name(week: Week, id: TrayId) -> Text {
  "Tray {id + 1} ({week.trays.get(id)?.label else "removed"})"
}

fn listed(items: [Text], conjunction: Str) -> Text {
  if items.size < 2 { return items.join("") }
  "{items[..items.size - 1].join(", ")} {conjunction} {items[items.size - 1]}"
}

// Returns a headline, and a sentence to go under it.
pub fn finding(found: Verdict, week: Week) -> (Text, Text) {
  match found {
    :no_pieces => ("Start with the docket", "Paste in the pieces that the supplier delivered.")
    :no_trays => ("Now the cutting sheet", "Paste in the trays that reached the counter.")
    :overdrawn(pieces) => (
      "More came out than went in",
      "{what_came_out(week, pieces)} outweigh {piece_names(week, pieces)}. Look for a wrong match or a wrong weight.",
    )
    :trays_to_place(count, grams) => (
      "{count.with_noun("tray", "trays")} still to place",
      "The bars and tickets show {kg(grams)} too much until the cutting sheet is done.",
    )
    :waste_to_weigh(pieces) => (
      "Bone and fat to enter",
      "Fill in the tickets for {letters(pieces)}, with 0 where there was none.",
    )
    :nothing_missing => ("Nothing is missing", "Every piece adds up to the gram.")
    :mostly_in(pieces, grams, missing) => (
      "{if grams == missing { "All" } else { "Most" }} of it is in {how_many(week, pieces)}",
      went_from(week, pieces, grams, missing),
    )
    :only_one_over(piece, grams, missing) => (
      "Only {how_many(week, [piece])} is over the allowance",
      went_from(week, [piece], grams, missing),
    )
    :a_little_everywhere => ("It's a little everywhere", "No piece lost more than the allowance.")
    :spread(pieces) => (
      "It's spread over several pieces",
      "More than the allowance went from {piece_names(week, pieces)}.",
    )
  }
}

// The notice that goes beside the finding, given what's in the two paste boxes.
pub fn waiting_lines(docket: Str, sheet: Str) -> Text? {
  claim (result is none)
    == (docket.lines().all(pasting.is_blank) and sheet.lines().all(pasting.is_blank))

  match (pasting.count_lines(docket), pasting.count_lines(sheet)) {
    (0, 0) => none
    (count, 0) => "{wait_in("docket", count)}. {left_out(count)}"
    (0, count) => "{wait_in("cutting sheet", count)}. {left_out(count)}"
    (pieces, trays) => "{wait_in("docket", pieces)}, and {wait_in("cutting sheet", trays)}. {left_out(pieces + trays)}"
  }
}

fn wait_in(paper: Str, count: Int) -> Text {
  "{count.with_noun("line waits", "lines wait")} in the {paper}'s box"
}

fn left_out(count: Int) -> Text {
  "The figures leave {if count == 1 { "it" } else { "them" }} out."
}

fn what_came_out(week: Week, pieces: [PieceId]) -> Text {
  has_cold_room = pieces.any(piece => week.pieces[piece].in_cold_room() > 0)
  if has_cold_room { "Cuts, waste and cold room" } else { "Cuts and waste" }
}

fn went_from(week: Week, pieces: [PieceId], grams: Int, missing: Int) -> Text {
  "{kg(grams)} of the missing {kg(missing)} went from {piece_names(week, pieces)}."
}

fn how_many(week: Week, pieces: [PieceId]) -> Text {
  [only] = pieces else return "{pieces.size} pieces"
  "one {(week.pieces[only].primal else "piece").lower_ascii()}"
}

fn letters(pieces: [PieceId]) -> Text { listed(pieces.map(piece => letter(piece)), "and") }

fn piece_names(week: Week, pieces: [PieceId]) -> Text {
  listed(pieces.map(piece => piece_name(week, piece)), "and")
}
