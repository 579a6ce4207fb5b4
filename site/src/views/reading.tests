// Ways for the page tests to read what the page shows.

import test_tabs { BrowserTab, css }

pub const docket_box = "Paste the docket, one piece to a line"
pub const sample_feet: List<Text> = ["0.420", "0.075", "1.395", "0.120", "0.095", "0.085"]

pub fn enter(tab: BrowserTab, field: Str, text: Str) {
  tab.type(field, text)
  tab.press("enter")
}

pub fn was_told(tab: BrowserTab, text: Str) -> Bool {
  tab.texts(css(".toast")).any(toast => toast.contains(text))
}

pub fn open_step(tab: BrowserTab, title: Str) { tab.click(css("[role=tab]", showing: title)) }

// Each piece's unexplained weight, from the chart, which shows beside every step.
pub fn unexplained(tab: BrowserTab) -> List<Text> {
  tab.texts(css(".loss span.figure")).map(text => text.replace(" kg", ""))
}
