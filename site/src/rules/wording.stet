// The sentences that the page builds from the week's figures.

import ./meat { PieceId, TrayId, letter }
import ./verdict { Verdict }
import ./week { Refusal, Week }
import ./weight { kg }

const gone = "That piece or tray is no longer on the form."

pub fn refusal(why: Refusal, week: Week) -> Text {
  reason = match why {
    :cannot_yield(piece, tray) => cannot_yield(week, piece, tray) else gone
    :breaks_match(piece, tray) => "{tray_name(week, tray)} is matched to {piece_name(week, piece)}, which then couldn't yield it. Unmatch the tray first."
    :over_shared(shared, weight) => "The shares come to {kg(shared)}, which is {kg(shared - weight)} more than a tray of {kg(weight)} holds."
    :gone => gone
  }

  "{reason} Nothing was changed."
}

fn cannot_yield(week: Week, piece: PieceId, tray: TrayId) -> Text? {
  cut = (try week.trays.get(tray)).cut
    else return "{tray_name(week, tray)} needs its cut chosen first."
  primal = (try week.pieces.get(piece)).primal
    else return "Piece {piece_name(week, piece)} needs its primal chosen first, on the docket."

  sources = week.yields.sources_of(cut)
  origin = if sources.is_empty() { "no primal yet" } else { listed(sources, "or") }
  "{primal} can't yield {cut}. In the yield table, that comes from {origin}."
}

pub fn piece_name(week: Week, id: PieceId) -> Text {
  "{letter(id)} ({week.pieces.get(id)?.label else "removed"})"
}

pub fn tray_name(week: Week, id: TrayId) -> Text {
  "Tray {id + 1} ({week.trays.get(id)?.label else "removed"})"
}

fn listed(items: [Text], conjunction: Str) -> Text {
  if items.size < 2 { return items.join("") }
  "{items[..items.size - 1].join(", ")} {conjunction} {items[items.size - 1]}"
}

// Returns a headline, and a sentence to go under it.
pub fn finding(found: Verdict, week: Week) -> (Text, Text) {
  match found {
    :no_pieces => ("Start with the docket", "Paste in the pieces that the supplier delivered.")
    :no_trays => ("Now the cutting sheet", "Paste in the trays that reached the counter.")
    :overdrawn(pieces) => (
      "More came out than went in",
      "Cuts and waste outweigh {piece_names(week, pieces)}. Look for a wrong match or a wrong weight.",
    )
    :trays_to_place(count, grams) => (
      "{count.with_noun("tray", "trays")} still to place",
      "The bars and tickets show {kg(grams)} too much until the cutting sheet is done.",
    )
    :waste_to_weigh(pieces) => (
      "Bone and fat to enter",
      "Fill in the tickets for {letters(pieces)}, with 0 where there was none.",
    )
    :nothing_missing => ("Nothing is missing", "Every piece adds up to the gram.")
    :mostly_in(pieces, grams, missing) => (
      "{if grams == missing { "All" } else { "Most" }} of it is in {how_many(week, pieces)}",
      went_from(week, pieces, grams, missing),
    )
    :only_one_over(piece, grams, missing) => (
      "Only {how_many(week, [piece])} is over the allowance",
      went_from(week, [piece], grams, missing),
    )
    :a_little_everywhere => ("It's a little everywhere", "No piece lost more than the allowance.")
    :spread(pieces) => (
      "It's spread over several pieces",
      "More than the allowance went from {piece_names(week, pieces)}.",
    )
  }
}

fn went_from(week: Week, pieces: [PieceId], grams: Int, missing: Int) -> Text {
  "{kg(grams)} of the missing {kg(missing)} went from {piece_names(week, pieces)}."
}

fn how_many(week: Week, pieces: [PieceId]) -> Text {
  [only] = pieces else return "{pieces.size} pieces"
  "one {(week.pieces[only].primal else "piece").lower_ascii()}"
}

fn letters(pieces: [PieceId]) -> Text { listed(pieces.map(piece => letter(piece)), "and") }

fn piece_names(week: Week, pieces: [PieceId]) -> Text {
  listed(pieces.map(piece => piece_name(week, piece)), "and")
}
