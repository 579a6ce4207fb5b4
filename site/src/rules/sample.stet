// A made-up week, in which a tray of steaks from the second rump never reached the counter.

import ./meat { Share }
import ./pasting
import ./proposals
import ./standard_table { standard }
import ./week { Week }

pub const title = "Harrow Vale Meats, docket 20417"

pub const docket = """
  Forequarter lot 4468        52.60 kg  @ 5.90
  Rump lot 4471                6.42 kg  @ 11.80
  Rump lot 4472                6.88 kg  @ 11.80
  Sirloin on the bone         11.24 kg  @ 15.40
  Topside lot 4480             9.15 kg  @ 8.60
  Silverside lot 4481          7.73 kg  @ 7.95
  """

pub const sheet = """
  Braising steak 4.180
  Chuck, sliced 3.960
  Feather blade 1.540
  Fore rib on the bone 4.725
  Ribeye stks 2.210
  Thin ribs 2.680
  Briskit, rolled 4.350
  Shin 2.915
  Skirt 620g
  Diced chuck 4468 3.240
  Rump steak 4471 2.140
  Rmp stks 4471 1.865
  Picanha 4471 1.190
  Rump steak 4472 2.260
  Rump cap 4472 1.275
  Tri-tip 720g
  Sirloin steaks 2.480
  Rolled sirloin 2.150
  T-bones 1.960
  Filet steaks 1.085
  T/side joints 3.420
  Topside, small joints 2.310
  Frying steak 1.180
  Stir fry 4480 740g
  S/side joints 3.890
  Salt beef 2.240
  Steak mince 16 x 500g
  Burgers 16 x 150g
  """

// Each piece's bone, fat, share of the mince and share of the burgers, in grams.
const by_hand = [
  (10_850, 4320, 5150, 1440),
  (0, 540, 610, 0),
  (0, 580, 650, 0),
  (1620, 865, 0, 960),
  (0, 615, 790, 0),
  (0, 715, 800, 0),
]

// It's put together by the steps that the butcher would take.
pub fn finished() -> Week {
  var week = Week(standard)
  pasting.add(edit week, :docket, pasting.scan(:docket, docket, standard).entries)
  pasting.add(edit week, :sheet, pasting.scan(:sheet, sheet, standard).entries)
  fill_in(edit week) catch _ { panic("the sample week keeps the rules") }
  week
}

fn fill_in(edit week: Week) {
  for tray, proposal in proposals.for_week(week) {
    if proposal is :from(piece, _) { week.match_tray(tray, piece) }
  }

  var mince = List<Share>(), burgers = List<Share>()
  for piece, (bone, fat, to_mince, to_burgers) in by_hand {
    week.weigh_waste(piece, :bone, bone)
    week.weigh_waste(piece, :fat, fat)
    if to_mince > 0 { mince.push(Share { piece, grams: to_mince }) }
    if to_burgers > 0 { burgers.push(Share { piece, grams: to_burgers }) }
  }

  week.share_tray(week.trays.size - 2, mince)
  week.share_tray(week.trays.size - 1, burgers)
}
