// The weeks that the rules' tests start from, in which nothing is matched yet.

import ./meat { Piece }
import ./pasting
import ./proposals { Proposal }
import ./revising
import ./standard_table { standard }
import ./week { Week }
import ./yields { BeefPercent }

pub const rump = 0
pub const brisket = 1

pub const steak = 0
pub const joint = 1
pub const mince = 2

pub fn small_week() -> Week {
  var week = Week(standard)
  week.add_piece(Piece { label: "Rump", primal: "Rump", weight: 6000 })
  week.add_piece(Piece { label: "Brisket", primal: "Brisket", weight: 4000 })
  week.add_tray("Steaks", "Rump steak", 3500)
  week.add_tray("Joints", "Rolled brisket", 2800)
  week.add_tray("Mince", "Mince", 2000)
  week
}

pub fn set_beef(edit week: Week, cut: Str, percent: BeefPercent) {
  var yields = copy week.yields
  yields.cuts[cut].beef_percent = percent
  revising.revise(edit week, yields)
}

pub fn pasted(docket: Str, sheet: Str) -> Week {
  var week = Week(standard)
  pasting.add(edit week, :docket, pasting.scan(:docket, docket, standard).entries)
  pasting.add(edit week, :sheet, pasting.scan(:sheet, sheet, standard).entries)
  week
}

// The proposals, in the order of the sheet.
pub fn in_order(week: Week) -> List<Proposal> {
  proposed = proposals.for_week(week)
  week.trays.keys().filter_map(tray => proposed.get(tray))
}
