// Only the beef in a tray is counted, from the yield table to the tickets and the summary.

import test_tabs { BrowserTab, css, open_tab }
import ./helpers {
  close_week, enter, enter_waste, open_cuts, open_step, paste_week, set_beef, sums, unexplained,
}

with test_tabs

// What the lines of the tickets say and count, for the trays that aren't all beef.
fn beef_lines(tab: BrowserTab) -> List<Text> { tab.texts(css(".beef, .cut:has(.beef) dd")) }

fn headline(tab: BrowserTab) -> Text { tab.texts(css(".finding h2")).join("") }

// A finished week, whose sausages have just been set to 70%.
fn chuck_with_sausages() -> BrowserTab {
  tab = paste_week("Chuck 10kg", "Braising steak 4.000\nSausages 5.000")
  tab.click("Confirm 2 sure matches")
  open_step(tab, "Tickets")
  enter_waste(tab, "A", "0", "0.900")
  expect unexplained(tab) == ["0.100"] and headline(tab) == "It's a little everywhere"
  set_beef(tab, "Sausages", "70")
  tab
}

test "the rusk in the sausages no longer hides what a chuck lost" {
  set_time_limit(120s)
  tab = chuck_with_sausages()
  expect sums(tab) == [
    "Delivered 10.000",
    "Rusk and water 1.500",
    "Less trays 9.000",
    "Less bone and fat 0.900",
    "Missing 1.600",
  ]
  expect headline(tab) == "All of it is in one chuck"
  open_step(tab, "Tickets")
  expect beef_lines(tab) == ["70% of 5.000", "3.500"]
  expect tab.texts(css(".cut dd, .cuts dd, .unexplained dd, .stamp"))
    == ["4.000", "3.500", "7.500", "1.600", "Over allowance"]

  open_step(tab, "Cutting sheet")
  expect tab.value("Weight of tray 2") == "5.000"
  expect tab.texts(css(".shown")) == ["A · Chuck", "A · Chuck"]
  tab.click("Undo")
  expect unexplained(tab) == ["0.100"]
  tab.click("Redo")
  expect unexplained(tab) == ["1.600"]
}

test "a line gives its percentage and full weight on a phone and in print" {
  set_time_limit(120s)
  tab = chuck_with_sausages()
  tab.resize(360, 740)
  expect tab.is_visible("Beef in Sausages, %") and not tab.overflows_horizontally(css("html"))
  open_step(tab, "Tickets")
  expect tab.is_visible("70% of 5.000") and not tab.overflows_horizontally(css("html"))
  open_step(tab, "Docket")
  tab.set_printing(true)
  expect tab.is_visible("70% of 5.000") and tab.is_visible("Rusk and water")
}

test "a tray's beef follows its cut and its weight" {
  set_time_limit(120s)
  tab = chuck_with_sausages()
  open_step(tab, "Cutting sheet")
  tab.type("Cut in tray 2", "Mince")
  expect unexplained(tab) == ["0.100"] and not tab.is_visible("Rusk and water")
  tab.type("Cut in tray 2", "Sausages")
  enter(tab, "Weight of tray 2", "6.000")
  expect unexplained(tab) == ["0.900"] and sums(tab)[1] == "Rusk and water 1.800"
  open_step(tab, "Tickets")
  expect beef_lines(tab) == ["70% of 6.000", "4.200"]
}

test "a tray that's still to place is listed in full, and the finding gives its beef" {
  set_time_limit(120s)
  tab = paste_week("Chuck 10kg", "Sausages 1.005")
  set_beef(tab, "Sausages", "70")
  expect tab.texts(css(".finding > *")) == [
    "1 tray still to place",
    "The bars and tickets show 0.704 kg too much until the cutting sheet is done.",
  ]
  expect sums(tab)[1] == "Rusk and water 0.301" and sums(tab)[4] == "Missing 9.296"
  tab.set_printing(true)
  expect tab.texts(css(".unplaced")) == ["On no ticket yet: Tray 1 (Sausages) 1.005 kg"]
  tab.set_printing(false)

  open_step(tab, "Cutting sheet")
  tab.click("Confirm tray 1")
  open_step(tab, "Tickets")
  expect beef_lines(tab) == ["70% of 1.005", "0.704"] and unexplained(tab) == ["9.296"]
}

test "a shin that only its rusk outweighed is no longer flagged" {
  set_time_limit(120s)
  tab = paste_week("Shin 3kg", "Sausages 4.000")
  tab.click("Confirm tray 1")
  open_step(tab, "Tickets")
  enter_waste(tab, "A", "0", "0")
  expect tab.texts(css(".unexplained dd, .stamp")) == ["−1.000", "More than delivered"]
  set_beef(tab, "Sausages", "75")
  open_step(tab, "Tickets")
  expect tab.texts(css(".unexplained dd, .stamp")) == ["0.000", "Within allowance"]
  expect headline(tab) == "Nothing is missing"
}

test "a percentage carries over to next week, and the closed week keeps its own" {
  set_time_limit(120s)
  tab = chuck_with_sausages()
  close_week(tab)
  open_cuts(tab)
  expect tab.value("Beef in Sausages, %") == "70"
  enter(tab, "Beef in Sausages, %", "50")
  tab.reload()
  open_cuts(tab)
  expect tab.value("Beef in Sausages, %") == "50"

  open_step(tab, "Past weeks")
  expect tab.texts(css(".past-missing, .past-finding")) == ["1.600 kg", "All of it is in one chuck"]
  tab.click("Open Untitled week")
  expect beef_lines(tab) == ["70% of 5.000", "3.500"] and sums(tab)[4] == "Missing 1.600"
}

test "the sample is all beef, until its burgers are set to 90" {
  set_time_limit(120s)
  tab = open_tab("/")
  expect sums(tab)[3] == "Missing 2.190" and not tab.is_visible("Rusk and water")
  expect beef_lines(tab).is_empty()
  set_beef(tab, "Burgers", "90")
  expect sums(tab)[1] == "Rusk and water 0.240" and sums(tab)[4] == "Missing 2.430"
  open_step(tab, "Tickets")
  expect beef_lines(tab) == ["90% of 1.440", "1.296", "90% of 0.960", "0.864"]
  expect unexplained(tab) == ["0.564", "0.075", "1.395", "0.216", "0.095", "0.085"]
}
