// The sums: a cutting ticket for each delivered piece, and the week's totals.

import ./counting { counted_once, given_by, placed }
import ./meat { Piece, PieceId, TrayId }
import ./week { Week }

// `is_part` says that the tray holds more than this piece gave it.
pub data CutLine { key tray: TrayId, label: Text, grams: Int, is_part: Bool }

pub type Ticket {
  pub readonly id: PieceId,
  pub readonly piece: Piece,
  pub readonly lines: List<CutLine>,
  pub readonly cuts: Int,
  pub readonly waste: Int,
  // This is negative if more came off the piece than was delivered.
  pub readonly unexplained: Int,
}
  claim @cuts + @waste + @unexplained == @piece.weight
  claim @cuts == @lines.sum(line => line.grams)
  claim @waste == (@piece.bone else 0) + (@piece.fat else 0)

pub fn for_week(week: Week) -> List<Ticket> {
  claim result.size == week.pieces.size
  claim every at, ticket in result {
    ticket.id == week.pieces.key_at(at) and ticket.piece == week.pieces.value_at(at)
  }

  claim every ticket in result {
    ticket.cuts == week.trays.values().sum(tray => given_by(ticket.id, tray.shares))
  }

  // No gram of a tray is on two tickets, and none that's been placed is left off them.
  claim result.sum(ticket => ticket.cuts) == week.trays.values().sum(tray => placed(tray.shares))

  proof counted_once(week.pieces.keys(), week.trays.values())
  week.pieces.keys().map(id => for_piece(week, id, week.pieces[id]))
}

fn for_piece(week: Week, id: PieceId, piece: Piece) -> Ticket {
  claim result.id == id and result.piece == piece
  claim result.cuts == week.trays.values().sum(tray => given_by(id, tray.shares))

  var lines = List<CutLine>()
  for at in 0..week.trays.size {
    invariant lines.sum(line => line.grams)
      == week.trays.values()[..at].sum(tray => given_by(id, tray.shares))

    (tray_id, tray) = (week.trays.key_at(at), week.trays.value_at(at))
    grams = tray.share_of(id)
    if grams != 0 {
      lines.push(CutLine { tray: tray_id, label: tray.label, grams, is_part: grams < tray.weight })
    }
  }

  cuts = lines.sum(line => line.grams)
  waste = (piece.bone else 0) + (piece.fat else 0)
  Ticket { id, piece, lines, cuts, waste, unexplained: piece.weight - cuts - waste }
}

// These come straight from the scales, so no match can change them.
pub data Totals { delivered: Int, trays: Int, waste: Int, missing: Int }

pub fn totals(week: Week) -> Totals {
  pieces = week.pieces.values()
  delivered = pieces.sum(piece => piece.weight)
  trays = week.trays.values().sum(tray => tray.weight)
  waste = pieces.sum(piece => (piece.bone else 0) + (piece.fat else 0))
  Totals { delivered, trays, waste, missing: delivered - trays - waste }
}
