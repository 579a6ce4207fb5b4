import test_tabs { BrowserTab, css, open_tab }
import ./helpers {
  add_part, enter, open_step, paste_week, pick_source, sample_feet, set_beef, sums, unexplained,
  was_told,
}

with test_tabs

fn open_sample_burgers() -> BrowserTab {
  tab = open_tab("/")
  open_step(tab, "Cutting sheet")
  pick_source(tab, 28, "Share among several…")
  tab
}

test "mince is split among the ticked pieces" {
  tab = paste_week("Rump 6kg\nTopside 5kg\nBrisket 4kg", "mince 1kg")
  tab.click("Share tray 1")
  tab.click("Split equally")
  expect tab.texts(css(".after")) == ["5.666", "4.667", "3.667"]
  tab.click("B · Topside")
  expect tab.is_visible("0.333 kg is left to share.")
  tab.click("Split by size of piece")
  expect tab.is_visible("The whole tray is shared.")
  tab.click("Save shares")
  expect unexplained(tab) == ["5.400", "5.000", "3.600"]
  expect tab.texts(css(".shown")) == ["A + C"]
}

test "a split by size leaves out what's hanging, and is refused if that's all of a piece" {
  set_time_limit(120s)
  tab = paste_week("Forequarter 50kg\nRump 5kg", "Mince 5.000")
  open_step(tab, "Tickets")
  add_part(tab, "A", "Fore rib", "10.000")
  add_part(tab, "A", "Chuck", "20.000")
  open_step(tab, "Cutting sheet")
  tab.click("Share tray 1")
  tab.click("Split by size of piece")
  expect tab.value("Share from A") == "4.000" and tab.value("Share from B") == "1.000"
  tab.click("Save shares")
  expect unexplained(tab) == ["16.000", "4.000"]

  open_step(tab, "Tickets")
  add_part(tab, "B", "Rump", "5")
  open_step(tab, "Cutting sheet")
  pick_source(tab, 1, "Share among several…")
  tab.click("Split by size of piece")
  expect was_told(tab, "B (Rump) weighs no more than its parts")
  expect tab.value("Share from A") == "4.000" and tab.value("Share from B") == "1.000"
}

test "only the pieces that can yield a cut are offered, and part of a tray can wait" {
  tab = paste_week("Rump 6kg\nTopside 5kg\nRump 4kg", "rump steak 1kg")
  pick_source(tab, 1, "Share among several…")
  expect tab.texts(css("dialog label")) == ["A · Rump", "C · Rump"]
  enter(tab, "Share from C", "300g")
  expect unexplained(tab) == ["6.000", "5.000", "3.700"]
  expect tab.texts(css(".note")) == ["0.700 kg still to place"]
  open_step(tab, "Tickets")
  expect tab.texts(css(".unplaced")) == ["On no ticket yet: Tray 1 (rump steak) 0.700 kg"]
}

test "a tray is split again among the pieces that gave to it, and any that's typed in" {
  tab = open_sample_burgers()
  tab.type("Share from B", "1g")
  tab.click("Split equally")
  expect ["A", "B", "C", "D"].map(piece => tab.value("Share from {piece}"))
    == ["0.800", "0.800", "", "0.800"]
}

test "shares over the tray's weight are refused, and the earlier ones stay" {
  tab = open_sample_burgers()
  expect tab.value("Share from A") == "1.440" and tab.texts(css(".after")) == sample_feet
  tab.type("Share from B", "1g")
  expect tab.is_visible("That's 0.001 kg more than the tray weighed.")
  tab.click("Save shares")
  expect was_told(tab, "The shares come to 2.401 kg") and tab.value("Share from B") == "1g"

  enter(tab, "Share from A", "lots")
  expect tab.is_visible("“lots” isn't a weight.") and tab.is_disabled("Save shares")
  tab.press("escape")
  expect unexplained(tab) == sample_feet
}

test "a shared tray can't be reweighed to less than its shares" {
  tab = open_sample_burgers()
  tab.click("Cancel")
  enter(tab, "Weight of tray 28", "2.3")
  expect was_told(tab, "0.100 kg more than") and tab.value("Weight of tray 28") == "2.400"
}

test "the dialog closes if another tab takes its tray away" {
  tab = open_sample_burgers()
  expect tab.is_visible("Save shares")
  open_tab("/").click("Start my own week")
  expect not tab.is_visible("Save shares")
}

test "a stray click beside the dialog keeps the shares that were typed" {
  tab = open_sample_burgers()
  tab.type("Share from A", "1.2")
  tab.point_at(css("dialog[open]"), -40, 20)
  tab.pointer_down()
  tab.pointer_up()
  expect tab.is_visible("Save shares") and tab.value("Share from A") == "1.2"
}

test "burgers are split by their full weight, and each ticket counts its share's beef" {
  set_time_limit(120s)
  tab = paste_week("Chuck 12kg\nBrisket 4kg", "Burgers 20 x 100g")
  set_beef(tab, "Burgers", "80%")
  open_step(tab, "Cutting sheet")
  tab.click("Share tray 1")
  tab.click("Split by size of piece")
  expect tab.value("Share from A") == "1.500" and tab.value("Share from B") == "0.500"
  expect tab.texts(css(".after")) == ["10.800", "3.600"]
  tab.click("Save shares")
  expect unexplained(tab) == ["10.800", "3.600"]
  expect sums(tab)[1] == "Rusk and water 0.400" and sums(tab)[4] == "Missing 14.400"
  open_step(tab, "Tickets")
  expect tab.texts(css(".beef, .cut dd")) == ["80% of 1.500", "1.200", "80% of 0.500", "0.400"]
}

test "the dialog shows what each ticket will, to the gram, however the beef is rounded" {
  set_time_limit(120s)
  feet: List<Text> = ["11.296", "3.297"]
  tab = paste_week("Chuck 12kg\nBrisket 4kg", "Sausages 2.010")
  set_beef(tab, "Sausages", "70")
  open_step(tab, "Cutting sheet")
  tab.click("Share tray 1")
  tab.click("Split equally")
  expect tab.texts(css(".after")) == feet
  tab.click("Save shares")
  expect unexplained(tab) == feet and sums(tab)[4] == "Missing 14.593"

  pick_source(tab, 1, "Share among several…")
  expect tab.texts(css(".after")) == feet
  tab.type("Share from A", "")
  expect tab.texts(css(".after")) == ["12.000", "3.296"]
}
