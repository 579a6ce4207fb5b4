// Proposes where each unmatched tray came from. A proposal counts for nothing until it's confirmed,
// and then it goes through the same check as a match that's made by hand.

import ./lots { lots_in }
import ./meat { PieceId, Share, Tray, TrayId }
import ./tickets { Ticket }
import ./week { Week }

pub table Reason | is_sure: Bool | words: Str {
  only_source    | true          | "the only piece that yields it"
  same_lot       | true          | "same lot number"
  other_lot      | false         | "a guess, as the lot number differs"
  unknown_piece  | false         | "a guess, until every primal is chosen"
  line_above     | false         | "a guess, from the tray above"
  most_left      | false         | "a guess, as it has the most left"
}

pub type Proposal = from(piece: PieceId, reason: Reason) | share_it | unknown_cut | no_source

spec fn could_yield(week: Week, tray: Tray) -> [PieceId] {
  week.pieces.keys().filter(piece => week.can_supply(piece, tray))
}

spec fn is_in_lot(week: Week, id: PieceId, tray: Tray) -> Bool {
  week.pieces.get(id) is some(piece)
    and any lot in lots_in(piece.label) { lots_in(tray.label).has(lot) }
}

// One number in common isn't enough to be sure, since it may be a herd's or a whole batch's.
fn has_all_its_lots(week: Week, id: PieceId, tray: Tray) -> Bool {
  claim result
    == (week.pieces.has(id)
      and every lot in lots_in(tray.label) { lots_in(week.pieces[id].label).has(lot) })

  piece = week.pieces.get(id) else return false
  on_piece = lots_in(piece.label)
  lots_in(tray.label).all(lot => on_piece.has(lot))
}

// Until a piece's primal is chosen, only a lot number can rule it out.
fn may_be_from_unknown_piece(week: Week, tray: Tray) -> Bool {
  claim result == any _, piece in week.pieces {
    piece.primal is none and every lot in lots_in(tray.label) { lots_in(piece.label).has(lot) }
  }

  week.pieces.any((id, piece) => piece.primal is none and has_all_its_lots(week, id, tray))
}

// What the papers say of a tray. This is none if they leave it to a guess.
spec fn settled(week: Week, tray: Tray) -> Proposal? {
  opaque

  claim if result is some(:from(piece, _)) { week.can_supply(piece, tray) }

  cut = tray.cut else return :unknown_cut
  possible = could_yield(week, tray)
  match (possible, possible.filter(piece => has_all_its_lots(week, piece, tray))) {
    ([], _) => :no_source
    (_, [only]) if not may_be_from_unknown_piece(week, tray) =>
      :from(only, if lots_in(tray.label).is_empty() { :only_source } else { :same_lot })
    ([_, _, ..], _) if week.yields.is_from_trim(cut) => :share_it
    else => none
  }
}

// A guess is never called sure, and leaves the tray's lot only if no piece of that lot will do.
spec fn is_fair_guess(week: Week, tray: Tray, piece: PieceId, reason: Reason) -> Bool {
  not reason.is_sure
    and (reason == :other_lot) == not has_all_its_lots(week, piece, tray)
    and week.can_supply(piece, tray)
    and (is_in_lot(week, piece, tray)
      or every other in could_yield(week, tray) { not is_in_lot(week, other, tray) })
}

spec fn is_right(week: Week, id: TrayId, proposal: Proposal) -> Bool {
  opaque

  claim if result and proposal is :from(piece, _) {
    is_allowed(week, id, piece) and week.trays[id].shares.is_empty()
  }

  tray = week.trays.get(id) else return false
  if not tray.shares.is_empty() { return false }

  match settled(week, tray) {
    some(plain) => proposal == plain
    none => proposal is :from(piece, reason) and is_fair_guess(week, tray, piece, reason)
  }
}

pub fn for_week(week: Week) -> Map<TrayId, Proposal> {
  claim every id, tray in week.trays { result.has(id) == tray.shares.is_empty() }
  claim every id, proposal in result { is_right(week, id, proposal) }

  var left = Map.of(tickets.for_week(week), ticket => (ticket.id, room_in(ticket)))
  var proposals = Map<TrayId, Proposal>()

  // The plain cases go first, so that the guesses know how much of each piece is left.
  for id, tray in week.trays {
    invariant every other, made in proposals { is_right(week, other, made) }
    invariant every other, waiting in week.trays {
      _rest.has(other)
        or proposals.has(other)
        or not waiting.shares.is_empty()
        or settled(week, waiting) is none
    }

    if not tray.shares.is_empty() { continue }
    proposal = without_guessing(week, tray) else continue
    if proposal is :from(piece, _) { left[piece] -= tray.weight }
    proposals[id] = proposal
  }

  var above: PieceId? = none
  for id, tray in week.trays {
    invariant every other, made in proposals { is_right(week, other, made) }
    invariant every other, waiting in week.trays {
      proposals.has(other)
        or not waiting.shares.is_empty()
        or (_rest.has(other) and settled(week, waiting) is none)
    }

    if tray.shares.is_empty() and not proposals.has(id) {
      (piece, reason) = guess(week, tray, above, left)
      left[piece] -= tray.weight
      proposals[id] = :from(piece, reason)
    }

    above = if proposals.get(id) is some(:from(piece, _)) { piece } else { tray.only_source() }
  }

  proposals
}

// Trays are matched by their full weight, so a cut's percentage of beef never moves a guess.
fn room_in(ticket: Ticket) -> Int {
  ticket.unexplained + ticket.cuts - ticket.lines.sum(line => line.weight)
}

// These are the mistakes that the butcher wouldn't catch, since she confirms sure matches unread.
pub proof fn sure_match_has_no_rival(week: Week, id: TrayId, piece: PieceId, reason: Reason) {
  require week.trays.has(id) and is_right(week, id, :from(piece, reason)) and reason.is_sure

  spec tray = week.trays[id]

  // A tray doesn't go to a piece that lacks any of its lot numbers.
  claim every lot in lots_in(tray.label) { lots_in(week.pieces[piece].label).has(lot) }

  // If another piece could have yielded it, the lot number tells the two apart.
  claim every other in could_yield(week, tray) {
    other == piece or not has_all_its_lots(week, other, tray)
  }

  // The same goes for a piece whose primal isn't known yet, since that could yield anything.
  claim not may_be_from_unknown_piece(week, tray)

  // It's no guess, so the papers settled it.
  prove settled(week, tray) == :from(piece, reason)
  prove could_yield(week, tray).filter(other => has_all_its_lots(week, other, tray)) == [piece]
}

// Meat that's still hanging whole is never named as a tray's source.
pub proof fn uncut_is_never_proposed(week: Week, id: TrayId, piece: PieceId, reason: Reason) {
  require is_right(week, id, :from(piece, reason))
  claim week.pieces[piece].uncut is none
}

// Picks out the sure matches, or else the guesses.
pub fn matches(proposals: Map<TrayId, Proposal>, are_sure: Bool) -> List<(TrayId, PieceId)> {
  claim every (tray, piece) in result {
    proposals.get(tray) is some(:from(proposed, reason))
      and proposed == piece
      and reason.is_sure == are_sure
  }

  claim every tray, proposal in proposals {
    if proposal is :from(piece, reason) and reason.is_sure == are_sure { result.has((tray, piece)) }
  }

  proposals.filter_map((tray, proposal) => match proposal {
    :from(piece, reason) if reason.is_sure == are_sure => some((tray, piece))
    else => none
  })
}

spec fn is_allowed(week: Week, id: TrayId, piece: PieceId) -> Bool {
  week.trays.get(id) is some(tray) and week.can_supply(piece, tray)
}

// A tray that was chosen is all put down to its piece, and any other is as it was.
spec fn is_as_chosen(chosen: [(TrayId, PieceId)], id: TrayId, was: Tray, now: Tray?) -> Bool {
  if every (tray, _) in chosen { tray != id } { return now == was }

  any (tray, piece) in chosen {
    tray == id and now == Tray { ..was, shares: [Share { piece, grams: was.weight }] }
  }
}

pub fn confirm(edit week: Week, chosen: [(TrayId, PieceId)]) {
  claim succeeds == every (tray, piece) in chosen { is_allowed(old week, tray, piece) }
  claim identical(week.pieces, (old week).pieces) and identical(week.yields, (old week).yields)
  claim week.trays.keys() == (old week).trays.keys()
  claim if succeeds {
    every id, was in (old week).trays { is_as_chosen(chosen, id, was, week.trays.get(id)) }
  }

  for at, (tray, piece) in chosen {
    invariant identical(week.pieces, (old week).pieces)
      and identical(week.yields, (old week).yields)
    invariant week.trays.keys() == (old week).trays.keys()
    invariant every id, was in (old week).trays {
      week.trays.get(id) is some(now) and now == Tray { ..was, shares: now.shares }
    }

    invariant every (done, source) in chosen[..at] { is_allowed(old week, done, source) }
    invariant every id, was in (old week).trays {
      is_as_chosen(chosen[..at], id, was, week.trays.get(id))
    }

    prove is_allowed(week, tray, piece) == is_allowed(old week, tray, piece)
    week.match_tray(tray, piece)
  }
}

// So `confirm` accepts any of a week's proposals, alone or together, and replaces no earlier work.
pub proof fn can_be_confirmed(week: Week, are_sure: Bool) {
  claim if for_week(week) returns proposals and matches(proposals, are_sure) returns offered {
    every (tray, piece) in offered {
      is_allowed(week, tray, piece) and week.trays[tray].shares.is_empty()
    }
  }
}

pub fn sources(week: Week, tray: Tray) -> List<PieceId> {
  claim result == could_yield(week, tray)

  week.pieces.keys().filter(piece => week.can_supply(piece, tray))
}

fn without_guessing(week: Week, tray: Tray) -> Proposal? {
  claim result == settled(week, tray)
  claim if result is some(:from(_, reason)) { reason.is_sure }

  possible = sources(week, tray)
  cut = tray.cut else return :unknown_cut
  if possible.is_empty() { return :no_source }

  exact = possible.filter(piece => has_all_its_lots(week, piece, tray))
  if exact is [only] and not may_be_from_unknown_piece(week, tray) {
    return :from(only, if lots_in(tray.label).is_empty() { :only_source } else { :same_lot })
  }

  if possible.size > 1 and week.yields.is_from_trim(cut) { return :share_it }
  none
}

// A sheet is written as the meat is cut, so neighboring trays tend to come from one piece.
fn guess(week: Week, tray: Tray, above: PieceId?, left: Map<PieceId, Int>) -> (PieceId, Reason) {
  claim is_fair_guess(week, tray, result.0, result.1)

  in_lot = sources_in_lot(week, tray)
  near = if in_lot.is_empty() { sources(week, tray) } else { copy in_lot }
  exact = near.filter(piece => has_all_its_lots(week, piece, tray))
  possible = if exact.is_empty() { near } else { copy exact }
  roomiest =
    possible.max_by(piece => left[piece]) else panic("a tray with no source needs no guess")

  if exact.is_empty() { return (roomiest, :other_lot) }
  if exact.size == 1 and may_be_from_unknown_piece(week, tray) { return (roomiest, :unknown_piece) }
  if above is some(piece) and possible.has(piece) and left[piece] >= tray.weight {
    return (piece, :line_above)
  }

  (roomiest, :most_left)
}

fn sources_in_lot(week: Week, tray: Tray) -> List<PieceId> {
  claim result == could_yield(week, tray).filter(piece => is_in_lot(week, piece, tray))

  on_tray = lots_in(tray.label)
  sources(week, tray)
    .filter(piece => lots_in(week.pieces[piece].label).any(lot => on_tray.has(lot)))
}
