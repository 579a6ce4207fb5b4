// Lines that are easily misread, from the paste box to the finding.

import json
import test_tabs { BrowserTab, css, open_tab }
import time
import ../desk
import ../rules/closing { ClosedWeek }
import ../rules/meat { Piece }
import ../rules/standard_table { standard }
import ../rules/week { Week }
import ./reading {
  docket_box, enter_waste, open_step, paste_docket, paste_week, set_beef, sheet_box, sums,
  unexplained,
}

with test_tabs

test "a credit and a net weight wait in the box, and take no blame" {
  set_time_limit(120s)
  waiting = "Rump 6.42kg 75.76CR\nNet weight 16.42kg"
  tab = paste_week("Chuck 10.00kg 59.00\n{waiting}", "Braising steak 9.900")
  tab.click("Confirm 1 sure match")
  open_step(tab, "Tickets")
  enter_waste(tab, "A", "0", "0")
  expect sums(tab)[0] == "Delivered 10.000" and sums(tab)[3] == "Missing 0.100"
  expect tab.is_visible("It's a little everywhere")
  expect tab.has_text(css(".waiting"), "2 lines wait in the docket's box")
  open_step(tab, "Docket")
  expect tab.value(docket_box) == waiting
}

test "packs in kilograms wait in the box, until they're written as the reason says" {
  set_time_limit(120s)
  tab = paste_week("Chuck 10kg", "Braising steak 7.900\nMince 4 packs 0.5kg each")
  expect tab.value(sheet_box) == "Mince 4 packs 0.5kg each"
  expect tab.has_text(css(".skipped"), "as in Mince 4 x 0.5kg")
  tab.type(sheet_box, "Mince 4 x 0.5kg")
  tab.click("Add 1 tray")
  tab.click("Confirm 2 sure matches")
  expect unexplained(tab) == ["0.100"]
}

test "mince from two lots is left to share, even after a reload" {
  set_time_limit(240s)
  mince = "Mince lot 7{each(" and", ",", " &", " +")} 8 4.000"
  tab = paste_week(
    "Chuck lot 7 10kg\nChuck lot 8 10kg",
    "Braising steak lot 7 7.900\nBraising steak lot 8 7.900\n{mince}",
  )
  notes: List<Text> = ["same lot number", "same lot number", "made from trim, so yours to share"]
  expect tab.texts(css(".note")) == notes
  tab.reload()
  open_step(tab, "Cutting sheet")
  expect tab.texts(css(".note")) == notes

  tab.click("Confirm 2 sure matches")
  tab.click("Share tray 3")
  tab.click("Split equally")
  tab.click("Save shares")
  open_step(tab, "Tickets")
  for piece in ["A", "B"] { enter_waste(tab, piece, "0", "0") }
  expect unexplained(tab) == ["0.100", "0.100"] and tab.is_visible("It's a little everywhere")
}

test "skirt for pasties is left to choose, and is skirt once that's remembered" {
  set_time_limit(120s)
  tab = paste_docket("Short rib 6kg")
  set_beef(tab, "Burgers", "80")
  open_step(tab, "Cutting sheet")
  tab.paste(sheet_box, "Skirt for pasties 2.000\nShort ribs 3.900")
  tab.click("Add 2 trays")
  expect tab.value("Cut in tray 1") == ""
  tab.type("Cut in tray 1", "Skirt")
  tab.click("Remember")
  tab.click("Confirm 2 sure matches")
  open_step(tab, "Tickets")
  enter_waste(tab, "A", "0", "0")
  expect sums(tab)[3] == "Missing 0.100" and not tab.is_visible("Rusk and water")

  open_step(tab, "Cutting sheet")
  tab.type(sheet_box, "Skirt for pasties 2.000")
  expect tab.texts(css(".entry .muted")) == ["Skirt"]
}

// No paste would give these weights or cuts, and the mince wouldn't be proposed for one chuck.
fn week_read_otherwise() -> Week {
  var week = Week(standard)
  week.add_piece(Piece { label: "Chuck lot 7", primal: "Chuck", weight: 10_000 })
  week.add_piece(Piece { label: "Rump 75.76CR", primal: "Rump", weight: 6420 })
  week.add_tray("Mince lot 7 and 8", "Mince", 4000)
  week.add_tray("Skirt for pasties", "Burgers", 2000)
  week.add_tray("Rump no cap", "Picanha", 1000)
  week.add_tray("Mince 4 packs each", "Mince", 500)
  for tray, piece in [0, 0, 1, 1] { week.match_tray(tray, piece) }
  week
}

test "a saved week isn't read again, whether it's open or closed" {
  set_time_limit(120s)
  week = week_read_otherwise()
  closed_on = time.Date.parse("2027-01-02") else panic("it's a date")
  closed = ClosedWeek { number: 1, title: "Old", closed_on, allowance: 2.0, week, notice: none }
  form = desk.Form { title: "", allowance: 2.0, week, is_sample: false, past: [Frozen.of(closed)] }
  tab = open_tab("/")
  tab.store(:unsent, "cutting-room", json.encode(form))
  tab.reload()

  // An edit of the table reads just the unknown names again.
  set_beef(tab, "Sausages", "70")
  open_step(tab, "Cutting sheet")
  expect [1, 2, 3, 4].map(tray => tab.value("Cut in tray {tray}"))
    == ["Mince", "Burgers", "Picanha", "Mince"]
  expect unexplained(tab) == ["4.000", "4.920"]

  open_step(tab, "Past weeks")
  tab.click("Open Old")
  expect tab.texts(css(".unexplained dd")) == ["4.000", "4.920"]
}
