// The sums: a cutting ticket for each delivered piece, and the week's totals.

import ./counting { counted_once, given_by, placed }
import ./meat { Piece, PieceId, TrayId }
import ./week { Week }

// `is_part` says that the tray holds more than this piece gave it.
pub data CutLine { key tray: TrayId, label: Text, grams: Int, is_part: Bool }

pub type Ticket {
  pub readonly id: PieceId,
  pub readonly piece: Piece,
  pub readonly lines: List<CutLine>,
  pub readonly cuts: Int,
  pub readonly waste: Int,
  pub readonly cold_room: Int,
  // This is negative if more came off the piece than was delivered.
  pub readonly unexplained: Int,
}
  claim @cuts + @waste + @cold_room + @unexplained == @piece.weight
  claim @cuts == @lines.sum(line => line.grams)
  claim @waste == (@piece.bone else 0) + (@piece.fat else 0)
  claim @cold_room == still_hanging(@piece)

pub spec fn still_hanging(piece: Piece) -> Int {
  match piece.uncut {
    some(uncut) => uncut.weighs_now else piece.weight
    none => piece.parts.sum(part => part.weight)
  }
}

// A ticket has one line for each tray that its piece gave to, in the order of the sheet.
spec fn lists_its_trays(week: Week, ticket: Ticket) -> Bool {
  ticket.lines.map(line => line.tray)
      == week.trays.keys().filter(id => given_by(ticket.id, week.trays[id].shares) > 0)
    and every line in ticket.lines { describes_its_tray(week, ticket.id, line) }
}

spec fn describes_its_tray(week: Week, piece: PieceId, line: CutLine) -> Bool {
  week.trays.get(line.tray) is some(tray)
    and line.label == tray.label
    and line.grams == given_by(piece, tray.shares)
    and line.is_part == (line.grams < tray.weight)
}

pub fn for_week(week: Week) -> List<Ticket> {
  claim result.size == week.pieces.size
  claim every at, ticket in result {
    ticket.id == week.pieces.key_at(at) and ticket.piece == week.pieces.value_at(at)
  }

  claim every ticket in result {
    ticket.cuts == week.trays.values().sum(tray => given_by(ticket.id, tray.shares))
  }

  claim every ticket in result { lists_its_trays(week, ticket) }

  // No gram of a tray is on two tickets, and none that's been placed is left off them.
  claim result.sum(ticket => ticket.cuts) == week.trays.values().sum(tray => placed(tray.shares))

  proof counted_once(week.pieces.keys(), week.trays.values())
  week.pieces.keys().map(id => for_piece(week, id, week.pieces[id]))
}

fn for_piece(week: Week, id: PieceId, piece: Piece) -> Ticket {
  claim result.id == id and result.piece == piece
  claim result.cuts == week.trays.values().sum(tray => given_by(id, tray.shares))
  claim lists_its_trays(week, result)

  var lines = List<CutLine>()
  for at in 0..week.trays.size {
    invariant lines.sum(line => line.grams)
      == week.trays.values()[..at].sum(tray => given_by(id, tray.shares))
    invariant lines.map(line => line.tray)
      == week.trays.keys()[..at].filter(tray => given_by(id, week.trays[tray].shares) > 0)
    invariant every line in lines { describes_its_tray(week, id, line) }

    (tray_id, tray) = (week.trays.key_at(at), week.trays.value_at(at))
    grams = tray.share_of(id)
    prove grams == given_by(id, tray.shares) and grams >= 0
    prove week.trays[tray_id] == tray
    if grams != 0 {
      lines.push(CutLine { tray: tray_id, label: tray.label, grams, is_part: grams < tray.weight })
    }
  }

  cuts = lines.sum(line => line.grams)
  waste = (piece.bone else 0) + (piece.fat else 0)
  cold_room = piece.in_cold_room()
  unexplained = piece.weight - cuts - waste - cold_room
  Ticket { id, piece, lines, cuts, waste, cold_room, unexplained }
}

// These come straight from the scales, so no match can change them.
pub data Totals {
  delivered: Int,
  brought_forward: Int,
  trays: Int,
  waste: Int,
  cold_room: Int,
  missing: Int,
}

pub fn totals(week: Week) -> Totals {
  spec shown = for_week(week)
  spec unplaced = week.trays.values().sum(tray => tray.weight - placed(tray.shares))

  claim result.delivered + result.brought_forward == shown.sum(ticket => ticket.piece.weight)
  claim result.brought_forward
    == shown.sum(ticket => if ticket.piece.origin is none { 0 } else { ticket.piece.weight })
  claim result.trays == shown.sum(ticket => ticket.cuts) + unplaced
  claim result.waste == shown.sum(ticket => ticket.waste)
  claim result.cold_room == shown.sum(ticket => ticket.cold_room)
  claim result.cold_room == week.pieces.values().sum(piece => still_hanging(piece))
  claim result.missing
    == result.delivered + result.brought_forward - result.trays - result.waste - result.cold_room

  // A tray that's on no ticket yet makes the tickets' feet too large, but isn't missing.
  claim result.missing == shown.sum(ticket => ticket.unexplained) - unplaced

  pieces = week.pieces.values()
  delivered = pieces.sum(piece => if piece.origin is none { piece.weight } else { 0 })
  brought_forward = pieces.sum(piece => if piece.origin is none { 0 } else { piece.weight })
  trays = week.trays.values().sum(tray => tray.weight)
  waste = pieces.sum(piece => (piece.bone else 0) + (piece.fat else 0))
  cold_room = pieces.sum(piece => piece.in_cold_room())
  missing = delivered + brought_forward - trays - waste - cold_room
  Totals { delivered, brought_forward, trays, waste, cold_room, missing }
}
