import ./fixtures { brisket, mince, rump, small_week, steak }
import ./meat { Piece, Share }

fn reply_to_match(take week: Week, tray: TrayId, piece: PieceId) -> Text {
  week.match_tray(tray, piece) catch why { return refusal(why, week) }
  "Matched."
}

test "a refused match says where the cut does come from" {
  var week = small_week()
  expect reply_to_match(week, steak, brisket)
    == "Brisket can't yield Rump steak. In the yield table, that comes from Side, Hindquarter or Rump. Nothing was changed."

  var yields = copy week.yields
  yields.add_cut("Denver")
  week.set_yields(yields)
  week.set_cut(steak, "Denver")
  expect reply_to_match(week, steak, rump)
    == "Rump can't yield Denver. In the yield table, that comes from no primal yet. Nothing was changed."
}

test "a refused match says which name is still to be chosen" {
  var week = small_week()
  week.add_tray("Special", none, 500)
  week.add_piece(Piece { label: "Box", primal: none, weight: 500 })
  expect reply_to_match(week, 3, rump)
    == "Tray 4 (Special) needs its cut chosen first. Nothing was changed."
  expect reply_to_match(week, steak, 2)
    == "Piece C (Box) needs its primal chosen first, on the docket. Nothing was changed."
}

test "a refused match says that its piece or its tray has gone" {
  var week = small_week()
  if each(true, false) { week.remove_piece(rump) } else { week.remove_tray(steak) }
  expect reply_to_match(week, steak, rump)
    == "That piece or tray is no longer on the form. Nothing was changed."
}

test "a refusal names the share that's at fault, and not the first" {
  var week = small_week()
  both = [Share { piece: rump, grams: 1200 }, Share { piece: brisket, grams: 800 }]
  expect week.share_tray(steak, both) fails Refusal.cannot_yield(1, 0)

  week.share_tray(mince, both)
  expect week.set_primal(brisket, none) fails Refusal.breaks_match(1, 2)
  expect refusal(:breaks_match(1, 2), week)
    == "Tray 3 (Mince) is matched to B (Brisket), which then couldn't yield it. Unmatch the tray first. Nothing was changed."
}

test "the notice counts each line that isn't blank, whether or not it can be read" {
  expect waiting_lines(each("", "\n"), each("", " \t\r\n\u{a0}\n")) is none
  expect waiting_lines("Rump 6kg\r\n\r\nTotal 6kg\r\n", " ")
    == "2 lines wait in the docket's box. The figures leave them out."
  expect waiting_lines("?", "\u{a0}\n-")
    == "1 line waits in the docket's box, and 1 line waits in the cutting sheet's box. The figures leave them out."
}

test "a refused part says what the piece lacks" {
  var week = small_week()
  week.add_piece(Piece { label: "Box", primal: none, weight: 500 })
  expect refusal(:not_a_part(rump, "Brisket"), week)
    == "Brisket can't be a part of Rump, which can't yield Rolled brisket. Nothing was changed."
  expect refusal(:not_a_part(rump, "Clod"), week)
    == "Clod isn't in the yield table. Nothing was changed."
  expect refusal(:not_a_part(2, "Rump"), week)
    == "Piece C (Box) needs its primal chosen first, on the docket. Nothing was changed."
}
