// Tells a tray's beef from its rusk and water, and shares the beef out as the tray is shared.

import ./counting { are_distinct, given_by, placed }
import ./meat { PieceId, Share, Tray, total }
import ./yields { BeefPercent, Yields }

// This spells out the table's meaning, so that the claims don't just trust `beef_percent`.
pub spec fn percent_of(yields: Yields, tray: Tray) -> Int {
  if tray.cut is some(cut) and yields.cuts.get(cut) is some(row) { row.beef_percent } else { 100 }
}

// It's to the nearest gram, with a half going up.
pub spec fn beef_of(grams: Int, percent: Int) -> Int {
  opaque

  claim if grams * percent >= 0 { -50 < result * 100 - grams * percent <= 50 }

  (grams * percent + 50) / 100
}

// What's put down to the pieces whose tickets come before this one's.
spec fn given_before(piece: Int, shares: [Share]) -> Int {
  shares.sum(share => if share.piece < piece { share.grams } else { 0 })
}

pub spec fn beef_given_by(piece: PieceId, shares: [Share], percent: Int) -> Int {
  opaque

  claim if given_by(piece, shares) == 0 { result == 0 }

  before = given_before(piece, shares)
  beef_of(before + given_by(piece, shares), percent) - beef_of(before, percent)
}

pub spec fn beef_placed(yields: Yields, tray: Tray) -> Int {
  beef_of(placed(tray.shares), percent_of(yields, tray))
}

pub spec fn beef_waiting(yields: Yields, tray: Tray) -> Int {
  beef_of(tray.weight, percent_of(yields, tray)) - beef_placed(yields, tray)
}

fn beef_in(grams: Int, percent: BeefPercent) -> Int {
  claim result == beef_of(grams, percent)

  (grams * percent + 50) / 100
}

// Shares that were each rounded alone could hold more beef than their tray, or less. So it's their
// running total that's rounded, in the tickets' order.
pub fn beef_from(piece: PieceId, shares: [Share], percent: BeefPercent) -> Int {
  spec weight = given_by(piece, shares)
  claim result == beef_given_by(piece, shares, percent)
  claim 0 <= result <= weight and (result * 100 - weight * percent).abs() < 100
  claim if weight == placed(shares) { result == beef_of(weight, percent) }
  claim if percent == 100 { result == weight }

  before = shares.sum(share => if share.piece < piece { share.grams } else { 0 })
  own = shares.sum(share => if share.piece == piece { share.grams } else { 0 })
  prove before == given_before(piece, shares) and own == weight
  beef_in(before + own, percent) - beef_in(before, percent)
}

// The beef that's on no ticket yet.
pub fn beef_to_place(yields: Yields, tray: Tray) -> Int {
  claim result == beef_waiting(yields, tray)

  percent = yields.beef_percent(tray.cut)
  beef_in(tray.weight, percent) - beef_in(total(tray.shares), percent)
}

// Whatever in the tray isn't beef.
pub fn in_tray(yields: Yields, tray: Tray) -> Int {
  claim result == tray.weight - beef_of(tray.weight, percent_of(yields, tray))

  tray.weight - beef_in(tray.weight, yields.beef_percent(tray.cut))
}

// Adding up the beef ticket by ticket gives the same total as tray by tray.
pub proof fn beef_counted_once(yields: Yields, pieces: [PieceId], trays: [Tray]) {
  require are_distinct(pieces)
  require every tray in trays {
    every share in tray.shares { pieces.has(share.piece) }
  }

  claim pieces.sum(
    piece => trays.sum(tray => beef_given_by(piece, tray.shares, percent_of(yields, tray)))
  ) == trays.sum(tray => beef_placed(yields, tray))

  prove every tray in trays {
    beef_placed(yields, tray)
      == pieces.sum(piece => beef_given_by(piece, tray.shares, percent_of(yields, tray)))
  } by {
    tray_counted_once(pieces, tray.shares, percent_of(yields, tray))
  }

  sum_by_rows_or_columns(
    pieces,
    trays,
    (piece, tray) => beef_given_by(piece, tray.shares, percent_of(yields, tray)),
    piece => trays.sum(tray => beef_given_by(piece, tray.shares, percent_of(yields, tray))),
    tray => beef_placed(yields, tray),
  )
}

proof fn tray_counted_once(pieces: [PieceId], shares: [Share], percent: Int) {
  require are_distinct(pieces) and every share in shares { pieces.has(share.piece) }
  claim pieces.sum(piece => beef_given_by(piece, shares, percent))
    == beef_of(placed(shares), percent)

  // No piece's number is this high.
  spec end = (1 << 56) + 1
  counted_up_to(end, pieces, shares, percent)
  prove given_before(end, shares) == placed(shares)
}

// Each ticket's rounding takes over where the one before it left off.
proof fn counted_up_to(end: Int, pieces: [PieceId], shares: [Share], percent: Int) {
  require end >= 0 and are_distinct(pieces) and every share in shares { pieces.has(share.piece) }
  claim pieces.sum(piece => if piece < end { beef_given_by(piece, shares, percent) } else { 0 })
    == beef_of(given_before(end, shares), percent)

  if end > 0 {
    counted_up_to(end - 1, pieces, shares, percent)
    if pieces.find_where(piece => piece == end - 1) is some(at) {
      prove given_before(end, shares)
        == given_before(end - 1, shares) + given_by(pieces[at], shares)
    }
  }
}
