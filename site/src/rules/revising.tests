import ./fixtures { joint, rump, small_week, steak }

test "an unknown line is read again, and a known one is left alone" {
  var week = small_week()
  week.add_tray("Denver steaks", none, 500)
  var yields = copy week.yields
  yields.add_cut("Denver")
  yields.remove_cut("Rolled brisket")
  revise(edit week, yields)

  expect week.trays[3].cut == "Denver"
  expect week.trays[steak].cut == "Rump steak"
  expect week.trays[joint].cut is none
}

test "a piece is read again if it's unknown, but not if its primal was chosen by hand" {
  var week = small_week()
  week.add_piece(Piece { label: "Clod 4470", primal: none, weight: 8000 })
  week.set_primal(rump, "Hindquarter")
  var yields = copy week.yields
  yields.add_primal("Clod")
  revise(edit week, yields)

  expect week.pieces.values().map(piece => piece.primal else "?")
    == ["Hindquarter", "Brisket", "Clod"]
}
