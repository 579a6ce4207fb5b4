import test_tabs { css, open_tab }
import ./helpers {
  docket_box, enter, enter_waste, open_step, paste_week, sample_feet, sheet_box, sums, unexplained,
  was_told,
}

with test_tabs

test "a docket is previewed and added, and what couldn't be read stays in the box" {
  tab = open_tab("/")
  tab.click("Start my own week")
  tab.type(docket_box, "HQ 61.5kg £400\nBox #7  900 g\nTotal 62.4kg")
  expect tab.texts(css(".entry > span"))
    == ["HQ", "Hindquarter", "61.500 kg", "Box #7", "Unknown name, to choose later", "0.900 kg"]
  expect tab.has_text(css(".skipped"), "looks like a total") and tab.is_visible("62.400 kg in all")

  tab.click("Add 2 pieces")
  expect tab.texts(css(".ledger .named")) == ["A HQ", "B Box #7"]
  expect tab.value("Primal of A") == "Hindquarter" and tab.value("Primal of B") == ""
  expect unexplained(tab) == ["61.500", "0.900"]
  expect tab.value(docket_box) == "Total 62.4kg" and tab.is_disabled("Add 0 pieces")
  expect tab.is_visible("Now the cutting sheet")
  tab.click("Clear")
  expect tab.value(docket_box) == "" and unexplained(tab).size == 2
}

test "a credit and a net weight wait in the box, and take no blame" {
  set_time_limit(120s)
  waiting = "Rump 6.42kg 75.76CR\nNet weight 16.42kg"
  tab = paste_week("Chuck 10.00kg 59.00\n{waiting}", "Braising steak 9.900")
  tab.click("Confirm 1 sure match")
  open_step(tab, "Tickets")
  enter_waste(tab, "A", "0", "0")
  expect sums(tab)[0] == "Delivered 10.000" and sums(tab)[3] == "Missing 0.100"
  expect tab.is_visible("It's a little everywhere")
  expect tab.has_text(css(".waiting"), "2 lines wait in the docket's box")
  open_step(tab, "Docket")
  expect tab.value(docket_box) == waiting
}

test "two rumps on one line stay in the box, but two packs on the sheet are one tray" {
  set_time_limit(120s)
  tab = paste_week("Rump 2 x 6.42kg\nFillet 900g x 2\nRump 1 x 6.42kg", "Rump steak 2 x 1.2kg")
  expect tab.value("Weight of tray 1") == "2.400" and unexplained(tab) == ["6.420"]
  open_step(tab, "Docket")
  expect tab.value(docket_box) == "Rump 2 x 6.42kg\nFillet 900g x 2"
  expect tab.texts(css(".skipped")).count(it => it.contains("a line for each piece")) == 2
}

test "a line that's pasted twice is pointed out, and a draft outlasts a look at the tickets" {
  tab = open_tab("/")
  open_step(tab, "Docket")
  tab.type(docket_box, "Rump lot 4471 6.42kg\nRump lot 4473 6.42kg")
  open_step(tab, "Tickets")
  open_step(tab, "Docket")
  expect tab.texts(css(".entry > :first-child")) == ["Rump lot 4471 already added", "Rump lot 4473"]
}

test "a piece can be reweighed, but not to nothing" {
  tab = open_tab("/")
  open_step(tab, "Docket")
  enter(tab, "Weight of C", "5.88")
  enter(tab, "Weight of C", each("0", ""))
  expect was_told(tab, "It has to weigh something") and tab.value("Weight of C") == "5.880"
  expect unexplained(tab)[2] == "0.395"
}

test "a piece can't become a primal that wouldn't yield its trays" {
  tab = open_tab("/")
  open_step(tab, "Docket")
  tab.type("Primal of C", "Brisket")
  expect was_told(tab, "Tray 14 (Rump steak 4472) is matched to C (Rump lot 4472)")
  expect tab.value("Primal of C") == "Rump" and unexplained(tab) == sample_feet
}

test "removing a piece leaves its trays to be placed again" {
  tab = open_tab("/")
  open_step(tab, "Docket")
  tab.click("Remove piece C")
  expect tab.texts(css(".loss .letter")) == ["A", "B", "D", "E", "F"]
  expect tab.is_visible("4 trays still to place") and tab.has_text(css(".finding"), " 4.905 kg")
}

test "once a piece is removed, each control still acts on its own piece" {
  set_time_limit(120s)
  tab = paste_week("Shin 3kg\nRump 6kg\nTopside 9kg\nChuck 8kg", "mince 1kg")
  open_step(tab, "Docket")
  tab.click("Remove piece A")
  enter(tab, "Weight of B", "6.5")
  tab.type("Primal of C", "Silverside")
  open_step(tab, "Cutting sheet")
  tab.click("Share tray 1")
  enter(tab, "Share from C", "0.4")
  open_step(tab, "Tickets")
  enter_waste(tab, "D", "0.7", "0.2")

  expect tab.texts(css(".loss .name")) == ["Rump", "Silverside", "Chuck"]
  expect tab.texts(css(".unexplained dd")) == ["6.500", "8.600", "7.100"]
  expect tab.value("Bone from D") == "0.700" and tab.value("Fat from D") == "0.200"
}

test "a removed piece's letter isn't given to another, even after a reload" {
  tab = open_tab("/")
  open_step(tab, "Docket")
  tab.click("Remove piece F")
  tab.reload()
  open_step(tab, "Docket")
  tab.paste(docket_box, "Silverside 7kg")
  tab.click("Add 1 piece")
  expect tab.texts(css(".loss .letter")) == ["A", "B", "C", "D", "E", "G"]
  expect unexplained(tab) == sample_feet[..5] + ["7.000"]
}

test "a line that was left in the box is still there after a reload" {
  tab = paste_week("Rump 6kg", "picanha 1kg\nRump steak 2.140 x 2")
  tab.reload()
  open_step(tab, "Cutting sheet")
  expect tab.value(sheet_box) == "Rump steak 2.140 x 2"
}

test "each box comes back as it was left, whether it was typed in, added or cleared" {
  set_time_limit(120s)
  boxes = [("Docket", docket_box), ("Cutting sheet", sheet_box)]
  ending = each("typed", "added", "cleared")
  tab = open_tab("/")
  for (step, box) in boxes {
    open_step(tab, step)
    tab.type(box, "{step}\nShin 3kg")
    if ending == "added" { tab.click(css(".paste .primary")) }
    if ending == "cleared" { tab.click("Clear") }
  }

  tab.close()
  later = open_tab("/")
  for (step, box) in boxes {
    open_step(later, step)
    expect later.value(box) == match ending {
      "typed" => "{step}\nShin 3kg"
      "added" => "{step}"
      else => ""
    }
  }
}

test "two tabs share one box, so its lines are added just once" {
  (first, second) = (open_tab("/"), open_tab("/"))
  for tab in [first, second] { open_step(tab, "Docket") }
  first.type(docket_box, "Shin 3kg")
  second.click("Add 1 piece")
  for tab in [first, second] {
    expect tab.value(docket_box) == "" and unexplained(tab) == sample_feet + ["3.000"]
  }
}
