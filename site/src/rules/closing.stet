// Closes a week, and carries what's in its cold room into the next.

import time
import ./meat { Origin, Piece, PieceId }
import ./tickets { still_hanging }
import ./verdict { Allowance }
import ./week { Week }
import ./weight { Weight }

// It has its own allowance, and its week has its own yield table, so nothing later can alter it.
// `number` tells it from the other closed weeks, and `notice` is of the lines that were waiting.
pub data ClosedWeek {
  number: Int,
  title: Text,
  closed_on: time.Date,
  allowance: Allowance,
  week: Week,
  notice: Text?,
}

pub fn ClosedWeek.name(self) -> Text {
  if @title.is_empty() { "Untitled week" } else { @title }
}

// The primal and weight of each thing that a piece has in the cold room.
spec fn hanging(piece: Piece) -> [(Text?, Weight)] {
  match piece.uncut {
    some(uncut) => [(piece.primal, uncut.weighs_now else piece.weight)]
    none => piece.parts.map(part => (some(part.primal), part.weight))
  }
}

spec fn as_new_pieces(closed: ClosedWeek, id: PieceId) -> [Piece] {
  was = closed.week.pieces[id]
  hanging(was).map(((primal, weight)) => Piece {
    label: was.label,
    primal,
    weight,
    bone: none,
    fat: none,
    parts: [],
    uncut: none,
    origin: Origin { title: closed.title, closed_on: closed.closed_on, piece: id },
  })
}

spec fn weight_from(id: PieceId, piece: Piece) -> Int {
  if piece.origin is some(origin) and origin.piece == id { piece.weight } else { 0 }
}

pub fn next_week(closed: ClosedWeek) -> Week {
  claim result.pieces.values()
    == closed.week.pieces.keys().flat_map(id => as_new_pieces(closed, id))
  claim result.pieces.keys() == range_list(0, result.pieces.size)
  claim result.trays.is_empty() and identical(result.yields, closed.week.yields)

  // No gram is lost or counted twice, on any ticket or in the two summaries.
  claim every ticket in tickets.for_week(closed.week) {
    result.pieces.values().sum(piece => weight_from(ticket.id, piece)) == ticket.cold_room
  }

  claim tickets.totals(result).brought_forward == tickets.totals(closed.week).cold_room
  claim tickets.totals(result).delivered == 0

  Week.starting_with(closed.week.yields, all_carried(closed))
}

fn all_carried(closed: ClosedWeek) -> List<Piece> {
  spec pieces = closed.week.pieces
  claim result == pieces.keys().flat_map(id => as_new_pieces(closed, id))
  claim every piece in result { is_fresh(piece) }
  claim result.sum(piece => piece.weight) == pieces.values().sum(piece => still_hanging(piece))
  claim every id, was in pieces {
    result.sum(piece => weight_from(id, piece)) == still_hanging(was)
  }

  var carried = List<Piece>()
  for at in 0..closed.week.pieces.size {
    invariant carried == pieces.keys()[..at].flat_map(id => as_new_pieces(closed, id))
    invariant every piece in carried { is_fresh(piece) }
    invariant carried.sum(piece => piece.weight)
      == pieces.values()[..at].sum(piece => still_hanging(piece))
    invariant every other, id in pieces.keys() {
      carried.sum(piece => weight_from(id, piece))
        == if other < at { still_hanging(pieces[id]) } else { 0 }
    }

    carried.append(carried_from(closed, closed.week.pieces.key_at(at)))
  }

  carried
}

spec fn is_fresh(piece: Piece) -> Bool {
  piece.origin is not none and piece.parts.is_empty() and piece.uncut is none
}

fn carried_from(closed: ClosedWeek, id: PieceId) -> List<Piece> {
  spec grams = still_hanging(closed.week.pieces[id])
  claim result == as_new_pieces(closed, id)
  claim every piece in result { is_fresh(piece) }
  claim result.sum(piece => piece.weight) == grams
  claim every other: PieceId {
    result.sum(piece => weight_from(other, piece)) == if other == id { grams } else { 0 }
  }

  was = closed.week.pieces[id]
  origin = Origin { title: closed.title, closed_on: closed.closed_on, piece: id }
  fresh = Piece { ..was, bone: none, fat: none, parts: [], uncut: none, origin }
  match was.uncut {
    some(uncut) => [Piece { ..fresh, weight: uncut.weighs_now else was.weight }]
    none => was.parts.map(part => Piece { ..fresh, primal: part.primal, weight: part.weight })
  }
}
