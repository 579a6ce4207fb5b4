// Applies an edit of the yield table to the week that's under way.

import ./names
import ./week { Week }
import ./yields { Yields }

// A line whose name was unknown, or has left the table, is read again. The rest stay as they are,
// since the butcher may have chosen them by hand.
pub fn revise(edit week: Week, yields: Yields) {
  week.set_yields(yields)

  for id, piece in copy week.pieces {
    if piece.primal is some(primal) and yields.primals.has(primal) { continue }
    week.set_primal(id, names.of_primals(yields).look_up(piece.label))
  }

  for id, tray in copy week.trays {
    if tray.cut is some(cut) and yields.cuts.has(cut) { continue }
    week.set_cut(id, names.of_cuts(yields).look_up(tray.label))
  }
}
