// What the page tests share: steps to take, and ways to read what the page shows.

import test_tabs { BrowserTab, css, open_tab }

pub const docket_box = "Paste the docket, one piece to a line"
pub const sheet_box = "Paste the cutting sheet, one tray to a line"
pub const sample_feet: List<Text> = ["0.420", "0.075", "1.395", "0.120", "0.095", "0.085"]

pub fn enter(tab: BrowserTab, field: Str, text: Str) {
  tab.type(field, text)
  tab.press("enter")
}

pub fn was_told(tab: BrowserTab, text: Str) -> Bool {
  tab.texts(css(".toast")).any(toast => toast.contains(text))
}

pub fn open_step(tab: BrowserTab, title: Str) { tab.click(css("[role=tab]", showing: title)) }

// Each piece's unexplained weight, from the chart, which shows beside every step.
pub fn unexplained(tab: BrowserTab) -> List<Text> {
  tab.texts(css(".loss span.figure")).map(text => text.replace(" kg", ""))
}

pub fn pick_source(tab: BrowserTab, tray: Int, item: Str) {
  tab.click(css("#source-{tray}"))
  tab.click(item)
}

// Opens the page on a new week that has these lines, at its cutting sheet.
pub fn paste_week(docket: Str, sheet: Str) -> BrowserTab {
  tab = open_tab("/")
  tab.click("Start my own week")
  tab.paste(docket_box, docket)
  tab.click(css(".paste .primary"))
  open_step(tab, "Cutting sheet")
  tab.paste(sheet_box, sheet)
  tab.click(css(".paste .primary"))
  tab
}
