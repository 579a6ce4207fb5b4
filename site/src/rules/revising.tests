import ./fixtures { brisket, joint, mince, rump, set_beef, small_week, steak }
import ./meat { Share }
import ./yields { BeefPercent }

test "an unknown line is read again, and a known one is left alone" {
  var week = small_week()
  week.add_tray("Denver steaks", none, 500)
  var yields = copy week.yields
  yields.add_cut("Denver")
  yields.remove_cut("Rolled brisket")
  revise(edit week, yields)

  expect week.trays[3].cut == "Denver"
  expect week.trays[steak].cut == "Rump steak"
  expect week.trays[joint].cut is none
}

test "a piece is read again if it's unknown, but not if its primal was chosen by hand" {
  var week = small_week()
  week.add_piece(Piece { label: "Clod 4470", primal: none, weight: 8000 })
  week.set_primal(rump, "Hindquarter")
  var yields = copy week.yields
  yields.add_primal("Clod")
  revise(edit week, yields)

  expect week.pieces.values().map(piece => piece.primal else "?")
    == ["Hindquarter", "Brisket", "Clod"]
}

test "a change of percentage leaves every weight, share and match alone" (percent: BeefPercent) {
  var week = small_week()
  week.match_tray(steak, rump)
  week.share_tray(mince, [Share { piece: rump, grams: 1201 }, Share { piece: brisket, grams: 333 }])
  before = copy week
  for cut in ["Rump steak", "Rolled brisket", "Mince"] { set_beef(edit week, cut, percent) }
  expect week.trays == before.trays and week.pieces == before.pieces
}
