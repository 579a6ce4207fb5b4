// What the page tests share: steps to take, and ways to read what the page shows.

import test_tabs { BrowserTab, css, open_tab }

pub const docket_box = "Paste the docket, one piece to a line"
pub const sheet_box = "Paste the cutting sheet, one tray to a line"
pub const sample_feet: List<Text> = ["0.420", "0.075", "1.395", "0.120", "0.095", "0.085"]

pub fn enter(tab: BrowserTab, field: Str, text: Str) {
  tab.type(field, text)
  tab.press("enter")
}

pub fn was_told(tab: BrowserTab, text: Str) -> Bool {
  tab.texts(css(".toast")).any(toast => toast.contains(text))
}

pub fn open_step(tab: BrowserTab, title: Str) { tab.click(css("[role=tab]", showing: title)) }

// Each piece's unexplained weight, from the chart, which shows beside every step.
pub fn unexplained(tab: BrowserTab) -> List<Text> {
  tab.texts(css(".loss span.figure")).map(text => text.replace(" kg", ""))
}

pub fn pick_source(tab: BrowserTab, tray: Int, item: Str) {
  tab.click(css("#source-{tray}"))
  tab.click(item)
}

pub fn add_part(tab: BrowserTab, piece: Str, primal: Str, weight: Str) {
  tab.click("Add a part to {piece}")
  tab.type("Primal of the part", primal)
  tab.type(css(".new-part input"), weight)
  tab.click("Add part")
}

pub fn enter_waste(tab: BrowserTab, piece: Str, bone: Str, fat: Str) {
  enter(tab, "Bone from {piece}", bone)
  enter(tab, "Fat from {piece}", fat)
}

// Presses the cross on a cut in a primal's row of the yield table, given its place in that row.
pub fn strike_out(tab: BrowserTab, primal: Str, position: Int) {
  open_step(tab, "Yield table")
  tab.type("Find a primal", primal)
  cell = "td:has([aria-label='Cuts from {primal}'])"
  tab.click(css("{cell} .chip:nth-child({position}) .chip-remove"))
}

pub fn open_cuts(tab: BrowserTab) {
  open_step(tab, "Yield table")
  tab.click("Cuts")
}

pub fn set_beef(tab: BrowserTab, cut: Str, percent: Str) {
  open_cuts(tab)
  enter(tab, "Beef in {cut}, %", percent)
}

// The summary's lines, such as "Missing 2.190".
pub fn sums(tab: BrowserTab) -> List<Text> {
  figures = tab.texts(css(".sums dd"))
  names = tab.texts(css(".sums dt"))
  List.filled_by(names.size, at => "{names[at]} {figures[at].replace(" kg", "")}")
}

// Opens the page on a new week that has just this docket.
pub fn paste_docket(docket: Str) -> BrowserTab {
  tab = open_tab("/")
  tab.click("Start my own week")
  tab.paste(docket_box, docket)
  tab.click(css(".paste .primary"))
  tab
}

// Opens the page on a new week that has these lines, at its cutting sheet.
pub fn paste_week(docket: Str, sheet: Str) -> BrowserTab {
  tab = paste_docket(docket)
  open_step(tab, "Cutting sheet")
  tab.paste(sheet_box, sheet)
  tab.click(css(".paste .primary"))
  tab
}

// Opens the page on a finished week, in which two parts of a hindquarter and a fillet still hang.
pub fn week_with_meat_hanging() -> BrowserTab {
  tab = paste_week(
    "Hindquarter lot 5102 70.00kg\nRump lot 4471 6.00kg\nFillet lot 77 3.00kg",
    "Topside joints 5102 20.000\nSilverside joints 5102 12.000\nRump steak 4471 4.500",
  )
  tab.click("Confirm 3 sure matches")
  enter(tab, "Week and supplier", "Week ending 9 Jan")
  open_step(tab, "Tickets")
  enter_waste(tab, "A", "8.000", "3.300")
  enter_waste(tab, "B", "0", "0.500")
  add_part(tab, "A", "Loin", "18.000")
  add_part(tab, "A", "Rump", "8.000")
  tab.click("Not cut yet: C")
  expect unexplained(tab) == ["0.700", "1.000", "0.000"]
  enter(tab, "What C weighs now", "2.970")
  tab
}

pub fn close_week(tab: BrowserTab) {
  tab.click("New week")
  tab.click("Close the week")
}

// Closes the week with meat hanging, and finishes the next, in which some of that hangs still.
pub fn finish_second_week(tab: BrowserTab) {
  close_week(tab)
  tab.paste(docket_box, "Rump lot 4480 6.50kg")
  tab.click("Add 1 piece")
  open_step(tab, "Cutting sheet")
  tab.paste(sheet_box, "Sirloin steak 5102 6.000\nRump steak 5102 7.200\nRump steak 4480 6.000")
  tab.click("Add 3 trays")
  expect tab.texts(css(".shown")) == ["A · Loin?", "B · Rump?", "D · Rump?"]
  tab.click("Confirm 3 sure matches")
  open_step(tab, "Tickets")
  enter_waste(tab, "A", "2.000", "0.800")
  add_part(tab, "A", "Striploin", "9.000")
  enter_waste(tab, "B", "0", "0.700")
  enter_waste(tab, "D", "0", "0.400")
  tab.click("Not cut yet: C")
}
