import test_tabs { BrowserTab, css, open_tab }
import ../rules/meat { letter }
import ./helpers {
  docket_box, enter, enter_waste, open_step, paste_week, pick_source, sample_feet, sheet_box, sums,
  unexplained,
}

with test_tabs

// Puts each tray down to the piece on the same line of the docket, with no bone or fat.
fn finish_week(docket: Str, sheet: Str) -> BrowserTab {
  tab = paste_week(docket, sheet)
  pieces = docket.lines()
  for at, piece in pieces {
    pick_source(tab, at + 1, "{letter(at)} · {piece.cut_last(' ').0}")
  }

  tab.click("On to the tickets")
  for piece in 0..pieces.size { enter_waste(tab, letter(piece), "0", "0") }
  tab
}

test "the summary points at the rump, and gives the week's sums" {
  tab = open_tab("/")
  expect tab.texts(css(".finding > *")) == [
    "Most of it is in one rump",
    "1.395 kg of the missing 2.190 kg went from C (Rump lot 4472).",
  ]
  expect tab.texts(css(".sums dd")) == ["94.020 kg", "71.725 kg", "20.105 kg", "2.190 kg"]
  expect tab.texts(css(".loss span.figure")) == sample_feet.map(foot => "{foot} kg")
  expect tab.texts(css(".loss small")) == ["0.8%", "1.2%", "20.3%", "1.1%", "1.0%", "1.1%"]
  expect tab.texts(css(".loss.high .letter")) == ["C"]
}

test "an unplaced tray adds to its piece's bar, but not to what's missing" {
  tab = open_tab("/")
  open_step(tab, "Cutting sheet")
  pick_source(tab, 16, "Unmatch")
  expect unexplained(tab)[2] == "2.115" and tab.has_text(css(".finding"), "0.720 kg too much")
  expect tab.texts(css(".sums dd")) == ["94.020 kg", "71.725 kg", "20.105 kg", "2.190 kg"]
}

test "once the rump is explained, the finding follows the allowance" {
  tab = open_tab("/")
  enter(tab, "Bone from C", "1.32")
  expect tab.is_visible("It's a little everywhere")
  enter(tab, "Allowance for drip and saw", "1.1")
  expect tab.texts(css(".finding > *")) == [
    "Only one rump is over the allowance",
    "0.075 kg of the missing 0.870 kg went from B (Rump lot 4471).",
  ]
  enter(tab, "Allowance for drip and saw", "-4")
  expect tab.texts(css(".loss.high .letter")) == ["B"]
}

test "the bars share one scale, and a negative one points the other way" {
  tab = open_tab("/")
  enter(tab, "Bone from B", "0.54")
  expect tab.is_visible("More came out than went in")

  // The chart runs from B's −465 g to C's 1,395 g, and C is allowed 137 g.
  expect tab.attribute(css(".overdrawn .lost"), "style") == "left: 0%; width: 25%;"
  expect tab.attribute(css(".high .lost"), "style") == "left: 25%; width: 75%;"
  expect tab.attribute(css(".high .allowed"), "style") == "left: 25%; width: 7.4%;"
}

test "a week of one's own gets its finding once the bone and fat are in" {
  set_time_limit(120s)
  tab = paste_week("Rump 6kg\nBrisket 4kg", "rump steak 5kg\nbrisket 3kg")
  tab.click("Confirm 2 sure matches")
  tab.click("On to the tickets")
  enter_waste(tab, "A", "0.5", "0.5")
  enter(tab, "Bone from B", "0.5")
  expect tab.is_visible("Fill in the tickets for B, with 0 where there was none.")
  enter(tab, "Fat from B", "0")
  expect tab.is_visible("All of it is in one brisket")
  enter(tab, "Fat from B", "0.5")
  expect tab.is_visible("Nothing is missing")
}

test "packs with their count after their size don't leave a chuck over the allowance" {
  set_time_limit(120s)
  tab = paste_week("Chuck 10kg", "Braising steak 3.4kg\nMince 500g x 8\nBurgers 150g x 16")
  tab.click("Confirm 3 sure matches")
  tab.click("On to the tickets")
  enter_waste(tab, "A", "0", "0.1")
  expect tab.texts(css(".cuts dd, .unexplained dd, .stamp"))
    == ["9.800", "0.100", "Within allowance"]
  expect tab.texts(css(".finding h2")) == ["It's a little everywhere"]
}

test "a topside within the allowance isn't named beside a bad rump" {
  set_time_limit(120s)
  tab = finish_week(
    "Side 150kg\nRump 6kg\nTopside 9kg",
    "Brisket 149.7kg\nRump steak 5.1kg\nTopside joints 8.83kg",
  )
  expect tab.texts(css(".stamp")) == ["Within allowance", "Over allowance", "Within allowance"]
  expect tab.texts(css(".finding > *"))
    == ["Most of it is in one rump", "0.900 kg of the missing 1.370 kg went from B (Rump)."]
}

test "one bad rump is named, though a side lost more" {
  set_time_limit(120s)
  tab = finish_week("Side #1 150kg\nRump #2 6kg", "Brisket #1 148kg\nRump steak #2 4.5kg")
  expect tab.texts(css(".stamp")) == ["Within allowance", "Over allowance"]
  expect tab.texts(css(".finding > *")) == [
    "Only one rump is over the allowance",
    "1.500 kg of the missing 3.500 kg went from B (Rump #2).",
  ]
}

test "two bad rumps are several pieces" {
  set_time_limit(120s)
  tab = finish_week("Rump #1 6kg\nRump #2 6kg", "Rump steak #1 5.4kg\nRump steak #2 5.5kg")
  expect tab.texts(css(".finding > *")) == [
    "It's spread over several pieces",
    "More than the allowance went from A (Rump #1) and B (Rump #2).",
  ]
}

test "a loss is spread if no piece lost twice as much per kilo, though one holds nearly all" {
  set_time_limit(120s)
  tab = finish_week("Hindquarter 70kg\nRump 6kg", "Topside joints 63.000\nRump steak 5.650")
  expect unexplained(tab) == ["7.000", "0.350"]
  expect tab.texts(css(".finding h2")) == ["It's spread over several pieces"]
}

test "Missing can be negative while a tray is still to place" {
  set_time_limit(120s)
  tab = paste_week("Chuck 10kg", "Mince 12.000")
  expect sums(tab)[3] == "Missing −2.000"
  expect tab.texts(css(".finding h2")) == ["1 tray still to place"]
}

test "the allowance carries over to a new week" {
  tab = open_tab("/")
  enter(tab, "Allowance for drip and saw", "3.5")
  tab.click("New week")
  tab.paste(docket_box, "Rump 6kg")
  tab.click("Add 1 piece")
  expect tab.value("Allowance for drip and saw") == "3.5"
}

test "a tray that's still in the box is pointed out beside the finding, until it's added" {
  set_time_limit(120s)
  notice = "1 line waits in the cutting sheet's box. The figures leave it out."
  tab = paste_week("Rump 6kg", "Rump steak 3.8kg\nRump steak 2.140 x 2")
  tab.click("Confirm 1 sure match")
  open_step(tab, "Tickets")
  enter_waste(tab, "A", "0", "0")
  expect tab.is_visible("All of it is in one rump") and tab.is_visible(notice)
  expect tab.texts(css(".unexplained dd, .stamp")) == ["2.200", "Over allowance"]

  tab.set_printing(true)
  expect tab.is_visible("All of it is in one rump") and tab.is_visible(notice)
  tab.set_printing(false)
  tab.reload()
  expect tab.is_visible("All of it is in one rump") and tab.is_visible(notice)

  open_step(tab, "Cutting sheet")
  tab.type(sheet_box, "Rump steak 2.140")
  expect tab.is_visible("All of it is in one rump") and tab.is_visible(notice)
  tab.click("Add 1 tray")
  tab.click("Confirm 1 sure match")
  expect tab.is_visible("It's a little everywhere") and not tab.is_visible(notice)
  expect unexplained(tab) == ["0.060"]
}

test "each box's waiting lines are counted, but not its blank ones" {
  set_time_limit(120s)
  tab = open_tab("/")
  expect tab.count(css(".waiting")) == 0
  open_step(tab, "Docket")
  tab.type(docket_box, "Total 6kg")
  open_step(tab, "Cutting sheet")
  tab.type(sheet_box, "Shin 3kg\n\nSaturday")
  expect tab.texts(css(".waiting")) == [
    "1 line waits in the docket's box, and 2 lines wait in the cutting sheet's box. The figures leave them out.",
  ]
  expect tab.is_visible("Most of it is in one rump") and unexplained(tab) == sample_feet

  tab.click("Clear")
  expect tab.texts(css(".waiting"))
    == ["1 line waits in the docket's box. The figures leave it out."]
  open_step(tab, "Docket")
  tab.click("Clear")
  expect tab.count(css(".waiting")) == 0
}

test "however a line came to wait, no step or printout has the finding without the notice" {
  set_time_limit(240s)
  (step, box) = each(("Docket", docket_box), ("Cutting sheet", sheet_box))
  way = each("typed", "left out", "reloaded", "another tab", "new week", "unsaved")
  tab = open_tab("/")
  typed_in = if way == "another tab" { open_tab("/") } else { tab }
  if way == "unsaved" { tab.set_storage_full(true) }
  open_step(typed_in, step)
  typed_in.type(box, "Shin 3kg\nSaturday")
  if way == "left out" { tab.click(css(".paste .primary")) }
  if way == "reloaded" { tab.reload() }
  if way == "new week" { tab.click("New week") }

  waiting = if way == "left out" { "1 line waits" } else { "2 lines wait" }
  for shown in ["Docket", "Cutting sheet", "Tickets", "Yield table"] {
    open_step(tab, shown)
    for is_printing in [true, false] {
      tab.set_printing(is_printing)
      expect tab.is_visible(css(".finding h2")) and tab.is_visible(css(".waiting"))
      expect tab.has_text(css(".waiting"), "{waiting} in the {step.lower_ascii()}'s box")
    }
  }
}
