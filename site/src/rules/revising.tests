import ./fixtures { joint, small_week, steak }

test "an unknown line is read again, and a known one is left alone" {
  var week = small_week()
  week.add_tray("Denver steaks", none, 500)
  var yields = copy week.yields
  yields.add_cut("Denver")
  yields.remove_cut("Rolled brisket")
  revise(edit week, yields)

  expect week.trays[3].cut == "Denver"
  expect week.trays[steak].cut == "Rump steak"
  expect week.trays[joint].cut is none
}
