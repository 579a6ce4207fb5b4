import test_tabs { css, open_tab, role }
import ./helpers {
  docket_box, enter, open_cuts, open_step, paste_week, sample_feet, set_beef, unexplained, was_told,
}

with test_tabs

fn remove_button_of_cut(position: Int) -> Text {
  css("[data-label='Can yield'] .chip:nth-child({position}) .chip-remove")
}

test "a new cut is recognized on the sheet, and proposed once a primal yields it" {
  set_time_limit(120s)
  tab = paste_week("Chuck 9kg", "denver steaks 1kg")
  open_step(tab, "Yield table")
  tab.click("Cuts")
  enter(tab, "New cut", "Denver")
  enter(tab, "New cut", "denver")
  expect was_told(tab, "The table already has Denver.")

  tab.click("Primals")
  tab.type("Find a primal", "chuck")
  tab.type("Cuts from Chuck", "den")
  tab.click(role(:option, "Denver"))
  open_step(tab, "Cutting sheet")
  expect tab.value("Cut in tray 1") == "Denver" and tab.texts(css(".shown")) == ["A · Chuck?"]
}

test "a yield that a match relies on can't be struck out, but another can" {
  set_time_limit(120s)
  tab = open_tab("/")
  open_step(tab, "Yield table")
  tab.type("Find a primal", "silverside")
  (salt_beef, sausages) = (remove_button_of_cut(2), remove_button_of_cut(6))
  tab.click(sausages)
  tab.click(each(salt_beef, "Remove the primal Silverside"))
  expect was_told(tab, "is matched to F (Silverside lot 4481)")
  expect tab.count(css(".chip", showing: "Salt beef")) == 1
  expect tab.count(css(".chip", showing: "Sausages")) == 0
  expect unexplained(tab) == sample_feet
}

test "another name for a primal is still known next week" {
  tab = open_tab("/")
  open_step(tab, "Yield table")
  enter(tab, "Other names for Side", "demi")
  tab.click("New week")
  tab.click("Clear the form")
  tab.type(docket_box, "Demi 140kg")
  expect tab.texts(css(".entry .muted")) == ["Side"]
}

test "a cut that's no longer made from trim gets a guess" {
  set_time_limit(120s)
  tab = paste_week("Chuck 9kg\nShin 3kg", "mince 1kg")
  open_step(tab, "Yield table")
  tab.click("Cuts")
  tab.type("Find a cut", "mince")
  tab.click("Mince is made from trim")
  open_step(tab, "Cutting sheet")
  expect tab.texts(css(".shown")) == ["A · Chuck?"]
}

test "a cut can be given another name, and removed unless a match relies on it" {
  set_time_limit(120s)
  tab = paste_week("Rump 6kg", "picanha 1kg\ntri-tip 1kg\npave 1kg")
  tab.click("Confirm tray 1")
  open_step(tab, "Yield table")
  tab.click("Cuts")
  enter(tab, "Other names for Rump steak", "pavé")
  tab.press("escape")
  tab.click("Remove the cut Picanha")
  expect was_told(tab, "Tray 1 (picanha) is matched to A (Rump)")
  tab.click("Remove the cut Tri-tip")

  open_step(tab, "Cutting sheet")
  expect [1, 2, 3].map(tray => tab.value("Cut in tray {tray}")) == ["Picanha", "", "Rump steak"]
  expect unexplained(tab) == ["5.000"]
}

test "a cut's beef is a whole percentage, and anything else leaves it as it was" {
  set_time_limit(120s)
  field = "Beef in Burgers, %"
  tab = open_tab("/")
  set_beef(tab, "Burgers", "80%")
  expect tab.value(field) == "80" and tab.value("Beef in Sausages, %") == "100"
  expect tab.count(css(".toast")) == 0

  enter(tab, field, each("0", "101", "70.5", "most", ""))
  expect was_told(tab, "The beef in Burgers has to be a whole number from 1 to 100")
  expect tab.value(field) == "80"
  tab.reload()
  open_cuts(tab)
  expect tab.value(field) == "80"
}

test "every column of the cuts is in sight on a laptop" {
  set_time_limit(120s)
  tab = open_tab("/")
  tab.resize(1280, 800)
  open_cuts(tab)
  (table, last) = (tab.bounding_box(css(".ledger")), tab.bounding_box("Remove the cut Flat iron"))
  expect last.x + last.width <= table.x + table.width
}
