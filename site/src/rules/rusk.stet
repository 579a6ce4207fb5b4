// Tells a tray's beef from its rusk and water, and shares the beef out as the tray is shared.

import ./counting { given_by, placed }
import ./meat { PieceId, Share, Tray, total }
import ./yields { BeefPercent, Yields }

// This spells out the table's meaning, so that the claims don't just trust `beef_percent`.
pub spec fn percent_of(yields: Yields, tray: Tray) -> Int {
  if tray.cut is some(cut) and yields.cuts.get(cut) is some(row) { row.beef_percent } else { 100 }
}

// It's to the nearest gram, with a half going up.
pub spec fn beef_of(grams: Int, percent: Int) -> Int {
  claim if grams * percent >= 0 { -50 < result * 100 - grams * percent <= 50 }

  (grams * percent + 50) / 100
}

// What's put down to the pieces whose tickets come before this one's.
spec fn given_before(piece: Int, shares: [Share]) -> Int {
  shares.sum(share => if share.piece < piece { share.grams } else { 0 })
}

pub spec fn beef_given_by(piece: PieceId, shares: [Share], percent: Int) -> Int {
  before = given_before(piece, shares)
  beef_of(before + given_by(piece, shares), percent) - beef_of(before, percent)
}

pub spec fn beef_placed(yields: Yields, tray: Tray) -> Int {
  beef_of(placed(tray.shares), percent_of(yields, tray))
}

pub spec fn beef_waiting(yields: Yields, tray: Tray) -> Int {
  beef_of(tray.weight, percent_of(yields, tray)) - beef_placed(yields, tray)
}

fn beef_in(grams: Int, percent: BeefPercent) -> Int { (grams * percent + 50) / 100 }

// Shares that were each rounded alone could hold more beef than their tray, or less. So it's their
// running total that's rounded, in the tickets' order.
pub fn beef_from(piece: PieceId, shares: [Share], percent: BeefPercent) -> Int {
  claim result == beef_given_by(piece, shares, percent)

  before = shares.sum(share => if share.piece < piece { share.grams } else { 0 })
  own = shares.sum(share => if share.piece == piece { share.grams } else { 0 })
  beef_in(before + own, percent) - beef_in(before, percent)
}

// The beef that's on no ticket yet.
pub fn beef_to_place(yields: Yields, tray: Tray) -> Int {
  claim result == beef_waiting(yields, tray)

  percent = yields.beef_percent(tray.cut)
  beef_in(tray.weight, percent) - beef_in(total(tray.shares), percent)
}

// Whatever in the tray isn't beef.
pub fn in_tray(yields: Yields, tray: Tray) -> Int {
  claim result == tray.weight - beef_of(tray.weight, percent_of(yields, tray))

  tray.weight - beef_in(tray.weight, yields.beef_percent(tray.cut))
}
