import test_tabs { css, open_tab }
import ./helpers {
  enter, enter_waste, open_step, paste_week, pick_source, sample_feet, sheet_box, unexplained,
  was_told,
}

with test_tabs

const docket = "Rump #1 6kg\nRump #2 5kg\nBrisket 4kg"
const sheet = "briskit 3kg\nrump stks #2 2kg\npicanha 1kg\nmince 900g\nfillet 1kg\nspecial 100g"

test "each tray gets a proposal with its reason, which counts only once it's confirmed" {
  set_time_limit(120s)
  tab = paste_week(docket, sheet)
  expect tab.texts(css(".shown"))
    == ["C · Brisket?", "B · Rump?", "B · Rump?", "Not matched", "Not matched", "Not matched"]
  expect tab.texts(css(".note")) == [
    "the only piece that yields it",
    "same lot number",
    "a guess, from the tray above",
    "made from trim, so yours to share",
    "nothing on the docket yields it",
    "choose its cut first",
  ]
  expect unexplained(tab) == ["6.000", "5.000", "4.000"]

  tab.click("Confirm 2 sure matches")
  expect unexplained(tab) == ["6.000", "3.000", "1.000"]
  tab.click(each("Confirm tray 3", "Accept 1 guess"))
  expect unexplained(tab) == ["6.000", "2.000", "1.000"]
  expect tab.texts(css(".tally")) == ["3 of 6 trays placed"]
  tab.click("Hide placed trays")
  expect tab.texts(css(".named")) == ["4 mince", "5 fillet", "6 special"]
}

test "a line whose weight is in doubt stays in the box with its reason, and adds nothing" {
  set_time_limit(120s)
  doubtful = """
    Rump steak 2.140 x 8
    Rump 13.2kg x 2
    Mince 2 x 500g x 8
    Mince 500g x 0
    Burgers 150g 2.400
    """
  tab = paste_week("Rump 6kg", "{doubtful}\nMince 500g x 8")
  expect tab.value(sheet_box) == doubtful
  expect tab.texts(css(".named")) == ["1 Mince 500g x 8"]
  expect tab.value("Weight of tray 1") == "4.000"

  each_or_all = "Left out. Is that each tray's weight, or the whole? For several trays, put the count first, as in 8 x 2.140kg. For one, leave the count out."
  expect tab.texts(css(".skipped :last-child")) == [
    each_or_all,
    each_or_all,
    "Left out. It has a count on both sides of its weight. Give just one, as in 16 x 500g.",
    "Left out. A weight has to be whole grams, from 1 g to 500 kg.",
    "Left out. Another number on it could be a count, a price or the weight. Give the whole weight in kg with decimals, as in 0.850kg.",
  ]
}

test "packs in kilograms wait in the box, until they're written as the reason says" {
  set_time_limit(120s)
  tab = paste_week("Chuck 10kg", "Braising steak 7.900\nMince 4 packs 0.5kg each")
  expect tab.value(sheet_box) == "Mince 4 packs 0.5kg each"
  expect tab.has_text(css(".skipped"), "as in Mince 4 x 0.5kg")
  tab.type(sheet_box, "Mince 4 x 0.5kg")
  tab.click("Add 1 tray")
  tab.click("Confirm 2 sure matches")
  expect unexplained(tab) == ["0.100"]
}

test "a tray can be moved to the other rump, or unmatched" {
  tab = open_tab("/")
  open_step(tab, "Cutting sheet")
  pick_source(tab, 13, "C · Rump lot 4472")
  expect unexplained(tab)[1..3] == ["1.265", "0.205"]
  pick_source(tab, 13, "Unmatch")
  expect unexplained(tab)[1..3] == ["1.265", "1.395"]
  expect tab.is_visible("1 tray still to place")
}

test "an impossible match is refused with its reason, and earlier work stays" {
  tab = open_tab("/")
  open_step(tab, "Cutting sheet")
  pick_source(tab, 13, "E · Topside lot 4480 (can't yield it)")
  expect was_told(
    tab,
    "Topside can't yield Picanha. In the yield table, that comes from Side, Hindquarter or Rump.",
  )
  tab.type("Cut in tray 13", "Shin")
  expect was_told(tab, "Tray 13 (Picanha 4471) is matched to B (Rump lot 4471)")

  expect tab.value("Cut in tray 13") == "Picanha"
  expect tab.texts(css("#source-13 .shown")) == ["B · Rump"]
  expect unexplained(tab) == sample_feet and tab.is_disabled("Undo")
}

test "a tray's ticket follows when it's reweighed or removed" {
  tab = open_tab("/")
  open_step(tab, "Cutting sheet")
  enter(tab, "Weight of tray 14", "3.26")
  expect unexplained(tab)[2] == "0.395"
  tab.click("Remove tray 16")
  expect unexplained(tab)[2] == "1.115"
}

test "a double click doesn't act on the tray that moves up under the pointer" {
  set_time_limit(120s)
  tab = paste_week("Rump 6kg", "picanha 1kg\npicanha 2kg\npicanha 3kg\npicanha 4kg")
  tab.click("Hide placed trays")
  tab.double_click("Remove tray 1")
  tab.double_click("Confirm tray 2")
  expect tab.texts(css(".tally")) == ["1 of 3 trays placed"]
}

test "a tray from another lot isn't confirmed with the sure matches, though one piece yields it" {
  set_time_limit(120s)
  tab = paste_week("Rump lot number 7 6kg", "picanha lot number 7 1kg\npicanha lot number 8 2kg")
  expect tab.texts(css(".note.doubtful")) == ["a guess, as the lot number differs"]
  tab.click("Confirm 1 sure match")
  expect unexplained(tab) == ["5.000"]
}

test "mince from two lots is left to share, even after a reload" {
  set_time_limit(240s)
  mince = "Mince lot 7{each(" and", ",", " &", " +")} 8 4.000"
  tab = paste_week(
    "Chuck lot 7 10kg\nChuck lot 8 10kg",
    "Braising steak lot 7 7.900\nBraising steak lot 8 7.900\n{mince}",
  )
  notes: List<Text> = ["same lot number", "same lot number", "made from trim, so yours to share"]
  expect tab.texts(css(".note")) == notes
  tab.reload()
  open_step(tab, "Cutting sheet")
  expect tab.texts(css(".note")) == notes

  tab.click("Confirm 2 sure matches")
  tab.click("Share tray 3")
  tab.click("Split equally")
  tab.click("Save shares")
  open_step(tab, "Tickets")
  for piece in ["A", "B"] { enter_waste(tab, piece, "0", "0") }
  expect unexplained(tab) == ["0.100", "0.100"] and tab.is_visible("It's a little everywhere")
}
