// The sums: a cutting ticket for each delivered piece, and the week's totals.

import ./counting { counted_once, given_by, placed }
import ./meat { Piece, PieceId, TrayId }
import ./rusk { beef_given_by, beef_of, beef_placed, beef_waiting, percent_of }
import ./week { Week }
import ./yields { BeefPercent }

// `weight` is the piece's share in full, and only its `beef` counts. `is_share` says that the tray
// holds more than this piece gave it.
pub data CutLine {
  key tray: TrayId,
  label: Text,
  weight: Int,
  percent: BeefPercent,
  beef: Int,
  is_share: Bool,
}

pub type Ticket {
  pub readonly id: PieceId,
  pub readonly piece: Piece,
  pub readonly lines: List<CutLine>,
  pub readonly cuts: Int,
  pub readonly waste: Int,
  pub readonly cold_room: Int,
  // This is negative if more came off the piece than was delivered.
  pub readonly unexplained: Int,
}
  claim @cuts + @waste + @cold_room + @unexplained == @piece.weight
  claim @cuts == @lines.sum(line => line.beef)
  claim every line in @lines { is_fair(line) }
  claim @waste == (@piece.bone else 0) + (@piece.fat else 0)
  claim @cold_room == still_hanging(@piece)

// Rounding never hides a whole gram of a piece's loss, or makes one up.
spec fn is_fair(line: CutLine) -> Bool {
  0 <= line.beef <= line.weight
    and (line.beef * 100 - line.weight * line.percent).abs() < 100
    and (line.is_share or line.beef == beef_of(line.weight, line.percent))
    and (line.percent < 100 or line.beef == line.weight)
}

pub spec fn still_hanging(piece: Piece) -> Int {
  match piece.uncut {
    some(uncut) => uncut.weighs_now else piece.weight
    none => piece.parts.sum(part => part.weight)
  }
}

// A ticket has one line for each tray that its piece gave to, in the order of the sheet.
spec fn lists_its_trays(week: Week, ticket: Ticket) -> Bool {
  ticket.lines.map(line => line.tray)
      == week.trays.keys().filter(id => given_by(ticket.id, week.trays[id].shares) > 0)
    and every line in ticket.lines { describes_its_tray(week, ticket.id, line) }
}

spec fn describes_its_tray(week: Week, piece: PieceId, line: CutLine) -> Bool {
  week.trays.get(line.tray) is some(tray)
    and line.label == tray.label
    and line.weight == given_by(piece, tray.shares)
    and line.percent == percent_of(week.yields, tray)
    and line.beef == beef_given_by(piece, tray.shares, line.percent)
    and line.is_share == (line.weight < tray.weight)
}

// Its lines have all that's put down to its piece, and its cuts are the beef in that.
spec fn counts_its_shares(week: Week, ticket: Ticket) -> Bool {
  trays = week.trays.values()
  ticket.lines.sum(line => line.weight) == trays.sum(tray => given_by(ticket.id, tray.shares))
    and ticket.cuts
      == trays.sum(tray => beef_given_by(ticket.id, tray.shares, percent_of(week.yields, tray)))
}

pub fn for_week(week: Week) -> List<Ticket> {
  claim result.size == week.pieces.size
  claim every at, ticket in result {
    ticket.id == week.pieces.key_at(at) and ticket.piece == week.pieces.value_at(at)
  }

  claim every ticket in result { counts_its_shares(week, ticket) }
  claim every ticket in result { lists_its_trays(week, ticket) }

  // No gram of a tray is on two tickets, and none that's been placed is left off them.
  claim result.sum(ticket => ticket.lines.sum(line => line.weight))
    == week.trays.values().sum(tray => placed(tray.shares))

  // The same goes for its beef, however it's shared and rounded.
  claim result.sum(ticket => ticket.cuts)
    == week.trays.values().sum(tray => beef_placed(week.yields, tray))

  proof counted_once(week.pieces.keys(), week.trays.values())
  proof rusk.beef_counted_once(week.yields, week.pieces.keys(), week.trays.values())
  week.pieces.keys().map(id => for_piece(week, id, week.pieces[id]))
}

fn for_piece(week: Week, id: PieceId, piece: Piece) -> Ticket {
  claim result.id == id and result.piece == piece
  claim counts_its_shares(week, result)
  claim lists_its_trays(week, result)

  var lines = List<CutLine>()
  for at in 0..week.trays.size {
    invariant lines.sum(line => line.weight)
      == week.trays.values()[..at].sum(tray => given_by(id, tray.shares))
    invariant lines.sum(line => line.beef) == week.trays.values()[..at]
      .sum(tray => beef_given_by(id, tray.shares, percent_of(week.yields, tray)))
    invariant lines.map(line => line.tray)
      == week.trays.keys()[..at].filter(tray => given_by(id, week.trays[tray].shares) > 0)
    invariant every line in lines { describes_its_tray(week, id, line) and is_fair(line) }

    (tray_id, tray) = (week.trays.key_at(at), week.trays.value_at(at))
    weight = tray.share_of(id)
    prove weight == given_by(id, tray.shares) and weight >= 0
    prove week.trays[tray_id] == tray
    prove weight <= placed(tray.shares) <= tray.weight
    if weight != 0 {
      percent = week.yields.beef_percent(tray.cut)
      beef = rusk.beef_from(id, tray.shares, percent)
      is_share = weight < tray.weight
      lines.push(CutLine { tray: tray_id, label: tray.label, weight, percent, beef, is_share })
    }
  }

  cuts = lines.sum(line => line.beef)
  waste = (piece.bone else 0) + (piece.fat else 0)
  cold_room = piece.in_cold_room()
  unexplained = piece.weight - cuts - waste - cold_room
  Ticket { id, piece, lines, cuts, waste, cold_room, unexplained }
}

// These come straight from the scales and the yield table, so no match can change them.
pub data Totals {
  delivered: Int,
  brought_forward: Int,
  rusk_and_water: Int,
  trays: Int,
  waste: Int,
  cold_room: Int,
  missing: Int,
}

pub fn totals(week: Week) -> Totals {
  spec shown = for_week(week)
  spec unplaced = week.trays.values().sum(tray => tray.weight - placed(tray.shares))
  spec unplaced_beef = week.trays.values().sum(tray => beef_waiting(week.yields, tray))

  claim result.delivered + result.brought_forward == shown.sum(ticket => ticket.piece.weight)
  claim result.brought_forward
    == shown.sum(ticket => if ticket.piece.origin is none { 0 } else { ticket.piece.weight })
  claim result.trays == shown.sum(ticket => ticket.lines.sum(line => line.weight)) + unplaced
  claim result.rusk_and_water == week.trays.values()
    .sum(tray => tray.weight - beef_of(tray.weight, percent_of(week.yields, tray)))
  claim result.trays - result.rusk_and_water == shown.sum(ticket => ticket.cuts) + unplaced_beef
  claim 0 <= result.rusk_and_water <= result.trays
  claim result.waste == shown.sum(ticket => ticket.waste)
  claim result.cold_room == shown.sum(ticket => ticket.cold_room)
  claim result.cold_room == week.pieces.values().sum(piece => still_hanging(piece))
  claim result.missing
    == result.delivered
      + result.brought_forward
      + result.rusk_and_water
      - result.trays
      - result.waste
      - result.cold_room

  // A tray that's on no ticket yet makes the tickets' feet too large, but isn't missing.
  claim result.missing == shown.sum(ticket => ticket.unexplained) - unplaced_beef

  pieces = week.pieces.values()
  delivered = pieces.sum(piece => if piece.origin is none { piece.weight } else { 0 })
  brought_forward = pieces.sum(piece => if piece.origin is none { 0 } else { piece.weight })
  rusk_and_water = week.trays.values().sum(tray => rusk.in_tray(week.yields, tray))
  trays = week.trays.values().sum(tray => tray.weight)
  waste = pieces.sum(piece => (piece.bone else 0) + (piece.fat else 0))
  cold_room = pieces.sum(piece => piece.in_cold_room())
  missing = delivered + brought_forward + rusk_and_water - trays - waste - cold_room
  Totals { delivered, brought_forward, rusk_and_water, trays, waste, cold_room, missing }
}

// With every cut at 100%, the percentages make no difference to any figure.
pub proof fn all_beef_counts_in_full(week: Week) {
  require every _, cut in week.yields.cuts { cut.beef_percent == 100 }
  claim if for_week(week) returns shown {
    every ticket in shown {
      ticket.cuts == week.trays.values().sum(tray => given_by(ticket.id, tray.shares))
        and every line in ticket.lines { line.percent == 100 and line.beef == line.weight }
    }
  }

  claim if totals(week) returns sums { sums.rusk_and_water == 0 }
  claim every _, tray in week.trays {
    beef_waiting(week.yields, tray) == tray.weight - placed(tray.shares)
  }
}
