// Applies an edit of the yield table to the week that's under way.

import ./meat { Piece, Tray }
import ./names
import ./week { Week }
import ./yields { BeefPercent, Cut, Yields }

// A line whose name was unknown, or has left the table, is read again. The rest stay as they are,
// since the butcher may have chosen them by hand.
pub fn revise(edit week: Week, yields: Yields) {
  claim succeeds == (old week).fits(yields)
  claim if fails { identical(week, old week) } else { identical(week.yields, yields) }
  claim keeps_pieces(old week, week, yields) and keeps_trays(old week, week, yields)

  week.set_yields(yields)

  for id, piece in copy week.pieces {
    if piece.primal is some(primal) and yields.primals.has(primal) { continue }

    // A loin that's brought forward may be labeled as the hindquarter that it came from.
    found = if piece.origin is none { names.of_primals(yields).look_up(piece.label) } else { none }
    week.set_primal(id, found)
  }

  for id, tray in copy week.trays {
    if tray.cut is some(cut) and yields.cuts.has(cut) { continue }
    week.set_cut(id, names.of_cuts(yields).look_up(tray.label))
  }
}

// So `revise` never refuses a change of percentage, however the trays are matched.
pub proof fn any_percentage_fits(week: Week, yields: Yields, cut: Text, beef_percent: BeefPercent) {
  require identical(yields.primals, week.yields.primals)
  require week.yields.cuts.get(cut) is some(was)
    and yields.cuts.get(cut) == Cut { ..was, beef_percent }
  require every other: Text {
    other == cut or yields.cuts.get(other) == week.yields.cuts.get(other)
  }

  claim week.fits(yields)
}

// Nothing about the docket has changed, but for a primal that isn't in the table.
spec fn keeps_pieces(before: Week, after: Week, yields: Yields) -> Bool {
  after.pieces.keys() == before.pieces.keys() and every id, was in before.pieces {
    after.pieces.get(id) is some(now)
      and now == Piece { ..was, primal: now.primal }
      and if was.primal is some(primal) and yields.primals.has(primal) { now.primal == primal }
  }
}

// Nor about the cutting sheet and its matches, but for a cut that isn't in the table.
spec fn keeps_trays(before: Week, after: Week, yields: Yields) -> Bool {
  after.trays.keys() == before.trays.keys() and every id, was in before.trays {
    after.trays.get(id) is some(now)
      and now == Tray { ..was, cut: now.cut }
      and if was.cut is some(cut) and yields.cuts.has(cut) { now.cut == cut }
  }
}
