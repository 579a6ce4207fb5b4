// The sentences that the page builds from the week's figures.

import ./meat { PieceId, TrayId, letter }
import ./week { Refusal, Week }
import ./weight { kg }

const gone = "That piece or tray is no longer on the form."

pub fn refusal(why: Refusal, week: Week) -> Text {
  reason = match why {
    :cannot_yield(piece, tray) => cannot_yield(week, piece, tray) else gone
    :breaks_match(piece, tray) => "{tray_name(week, tray)} is matched to {piece_name(week, piece)}, which then couldn't yield it. Unmatch the tray first."
    :over_shared(shared, weight) => "The shares come to {kg(shared)}, which is {kg(shared - weight)} more than a tray of {kg(weight)} holds."
    :gone => gone
  }

  "{reason} Nothing was changed."
}

fn cannot_yield(week: Week, piece: PieceId, tray: TrayId) -> Text? {
  cut = (try week.trays.get(tray)).cut
    else return "{tray_name(week, tray)} needs its cut chosen first."
  primal = (try week.pieces.get(piece)).primal
    else return "Piece {piece_name(week, piece)} needs its primal chosen first, on the docket."

  sources = week.yields.sources_of(cut)
  origin = if sources.is_empty() { "no primal yet" } else { listed(sources, "or") }
  "{primal} can't yield {cut}. In the yield table, that comes from {origin}."
}

pub fn piece_name(week: Week, id: PieceId) -> Text {
  "{letter(id)} ({week.pieces.get(id)?.label else "removed"})"
}

pub fn tray_name(week: Week, id: TrayId) -> Text {
  "Tray {id + 1} ({week.trays.get(id)?.label else "removed"})"
}

fn listed(items: [Text], conjunction: Str) -> Text {
  if items.size < 2 { return items.join("") }
  "{items[..items.size - 1].join(", ")} {conjunction} {items[items.size - 1]}"
}
