import test_tabs { css, open_tab }
import ./helpers {
  add_part, enter, open_step, paste_docket, strike_out, sums, unexplained, was_told,
}

with test_tabs

test "a loin takes a fillet but not a brisket, and then has to go on yielding it" {
  set_time_limit(120s)
  tab = paste_docket("Loin 12kg")
  open_step(tab, "Tickets")
  add_part(tab, "A", "Brisket", "2")
  expect was_told(tab, "Brisket can't be a part of Loin") and unexplained(tab) == ["12.000"]
  tab.click("Cancel")
  add_part(tab, "A", "Fillet", "2.000")
  expect unexplained(tab) == ["10.000"]

  saved = tab.stored(:unsent, "cutting-room")
  open_step(tab, "Docket")
  tab.type("Primal of A", "Striploin")
  expect was_told(tab, "A (Loin) has a part in the cold room, Fillet")
  expect tab.value("Primal of A") == "Loin"
  strike_out(tab, "Loin", 3)
  expect tab.count(css(".chip", showing: "Fillet steak")) == 1
  expect tab.stored(:unsent, "cutting-room") == saved

  open_step(tab, "Tickets")
  enter(tab, "Weight of part 1 of A", "12.500")
  expect tab.texts(css(".unexplained dd, .stamp")) == ["−0.500", "More than delivered"]
  expect tab.texts(css(".finding > *")) == [
    "More came out than went in",
    "Cuts, waste and cold room outweigh A (Loin). Look for a wrong match or a wrong weight.",
  ]
}

test "a part comes off what's missing, and the summary has its line only while there's one" {
  tab = open_tab("/")
  before = sums(tab)
  expect before
    == ["Delivered 94.020", "Less trays 71.725", "Less bone and fat 20.105", "Missing 2.190"]
  add_part(tab, "A", "Shin", "0.400")
  expect sums(tab)[3..] == ["Less cold room 0.400", "Missing 1.790"]
  expect tab.texts(css("#ticket-0 footer > *")) == ["Within allowance", "0.0%"]
  tab.click("Undo")
  expect sums(tab) == before
}

test "parts are printed, and go one at a time or with their piece" {
  set_time_limit(120s)
  tab = paste_docket("Side 150kg")
  open_step(tab, "Tickets")
  add_part(tab, "A", "Loin", "18")
  add_part(tab, "A", "Shin", "850g")
  tab.reload()
  tab.set_printing(true)
  expect tab.texts(css(".cold > *")) == ["Cold room: Loin", "18.000", "Cold room: Shin", "0.850"]
  expect not tab.is_visible("Add a part to A") and not tab.is_visible("Remove part 1 of A")
  tab.set_printing(false)

  tab.click("Remove part 1 of A")
  expect tab.value("Weight of part 1 of A") == "0.850" and unexplained(tab) == ["149.150"]
  open_step(tab, "Docket")
  tab.click("Remove piece A")
  expect sums(tab)[3..] == ["Missing 0.000"]
}

test "a double click removes just one part" {
  tab = open_tab("/")
  for weight in ["0.1", "0.2"] { add_part(tab, "A", "Shin", weight) }
  tab.double_click("Remove part 1 of A")
  expect tab.value("Weight of part 1 of A") == "0.200"
}

test "a part has to weigh something" {
  tab = open_tab("/")
  add_part(tab, "A", "Shin", each("", "0", "lots"))
  expect was_told(tab, "Give the part's weight") and tab.count(css(".cold")) == 0
}

test "a piece whose primal isn't known takes no part" {
  tab = paste_docket("Box 12kg")
  open_step(tab, "Tickets")
  add_part(tab, "A", "Shin", "1")
  expect was_told(tab, "needs its primal chosen first") and unexplained(tab) == ["12.000"]
}

test "the dialog closes if another tab takes its piece away" {
  tab = open_tab("/")
  tab.click("Add a part to A")
  expect tab.is_visible("Add part")
  open_tab("/").click("Start my own week")
  expect not tab.is_visible("Add part")
}
