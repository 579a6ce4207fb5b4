import test_tabs { css, wait }
import ./helpers {
  docket_box, enter_waste, open_step, paste_docket, paste_week, set_beef, sheet_box, sums,
}

with test_tabs

test "a name is remembered only if the butcher agrees, and as she last chose" {
  set_time_limit(120s)
  tab = paste_week("LMC lot 12 9kg", "Jacobs ladder 4468 1kg\njacob's ladder 2kg")
  tab.type("Cut in tray 1", "Shin")
  tab.type("Cut in tray 1", "Short ribs")
  expect tab.value("Cut in tray 2") == ""
  tab.click("Remember")
  expect tab.value("Cut in tray 2") == "Short ribs"

  open_step(tab, "Docket")
  tab.type("Primal of A", "Chuck")
  tab.click("Remember")
  tab.type(docket_box, "lmc #13 8kg")
  expect tab.texts(css(".entry .muted")) == ["Chuck"]
}

test "a name isn't remembered if the offer is ignored, or offered if it's already known" {
  set_time_limit(120s)
  tab = paste_week("Side 150kg", "picanha 1kg\nJacobs ladder 1kg\nJacobs ladder 2kg")
  tab.type("Cut in tray 1", "Tri-tip")
  expect not tab.is_visible("Remember")

  tab.type("Cut in tray 2", "Short ribs")
  expect tab.is_visible("Remember")
  wait(1m)
  expect not tab.is_visible("Remember") and tab.value("Cut in tray 3") == ""
}

test "a label with a word for waste is left to choose, until it's remembered" {
  set_time_limit(120s)
  tab = paste_week("Rump 6kg", "Rump fat 0.5kg\nMince 5% fat 0.5kg")
  expect tab.value("Cut in tray 1") == "" and tab.value("Cut in tray 2") == ""
  tab.type("Cut in tray 2", "Mince")
  tab.click("Remember")
  tab.type(sheet_box, "Mince 5% fat 0.5kg\nRump fat 0.5kg")
  expect tab.texts(css(".entry .muted")) == ["Mince", "Unknown name, to choose later"]
}

test "skirt for pasties is left to choose, and is skirt once that's remembered" {
  set_time_limit(120s)
  tab = paste_docket("Short rib 6kg")
  set_beef(tab, "Burgers", "80")
  open_step(tab, "Cutting sheet")
  tab.paste(sheet_box, "Skirt for pasties 2.000\nShort ribs 3.900")
  tab.click("Add 2 trays")
  expect tab.value("Cut in tray 1") == ""
  tab.type("Cut in tray 1", "Skirt")
  tab.click("Remember")
  tab.click("Confirm 2 sure matches")
  open_step(tab, "Tickets")
  enter_waste(tab, "A", "0", "0")
  expect sums(tab)[3] == "Missing 0.100" and not tab.is_visible("Rusk and water")

  open_step(tab, "Cutting sheet")
  tab.type(sheet_box, "Skirt for pasties 2.000")
  expect tab.texts(css(".entry .muted")) == ["Skirt"]
}
