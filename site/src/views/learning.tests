import test_tabs { css, wait }
import ./reading { docket_box, open_step, paste_week, sheet_box }

with test_tabs

test "a name is remembered only if the butcher agrees, and as she last chose" {
  set_time_limit(120s)
  tab = paste_week("LMC lot 12 9kg", "Jacobs ladder 4468 1kg\njacob's ladder 2kg")
  tab.type("Cut in tray 1", "Shin")
  tab.type("Cut in tray 1", "Short ribs")
  expect tab.value("Cut in tray 2") == ""
  tab.click("Remember")
  expect tab.value("Cut in tray 2") == "Short ribs"

  open_step(tab, "Docket")
  tab.type("Primal of A", "Chuck")
  tab.click("Remember")
  tab.type(docket_box, "lmc #13 8kg")
  expect tab.texts(css(".entry .muted")) == ["Chuck"]
}

test "a name isn't remembered if the offer is ignored, or offered if it's already known" {
  set_time_limit(120s)
  tab = paste_week("Side 150kg", "picanha 1kg\nJacobs ladder 1kg\nJacobs ladder 2kg")
  tab.type("Cut in tray 1", "Tri-tip")
  expect not tab.is_visible("Remember")

  tab.type("Cut in tray 2", "Short ribs")
  expect tab.is_visible("Remember")
  wait(1m)
  expect not tab.is_visible("Remember") and tab.value("Cut in tray 3") == ""
}

test "a label with a word for waste is left to choose, until it's remembered" {
  set_time_limit(120s)
  tab = paste_week("Rump 6kg", "Rump fat 0.5kg\nMince 5% fat 0.5kg")
  expect tab.value("Cut in tray 1") == "" and tab.value("Cut in tray 2") == ""
  tab.type("Cut in tray 2", "Mince")
  tab.click("Remember")
  tab.type(sheet_box, "Mince 5% fat 0.5kg\nRump fat 0.5kg")
  expect tab.texts(css(".entry .muted")) == ["Mince", "Unknown name, to choose later"]
}
