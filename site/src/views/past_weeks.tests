import test_tabs { BrowserTab, css, open_blank_tab, open_tab, wait }
import ./reading {
  add_part, close_week, docket_box, open_step, paste_docket, sums, week_with_meat_hanging,
}

with test_tabs

fn listed(tab: BrowserTab) -> List<Text> {
  open_step(tab, "Past weeks")
  tab.texts(css(".past-title, .past-missing, .past-finding"))
}

test "one Undo takes back the closing, and Redo closes it again" {
  set_time_limit(120s)
  tab = week_with_meat_hanging()
  before = tab.stored(:unsent, "cutting-room")
  close_week(tab)
  tab.click("Undo")
  expect tab.stored(:unsent, "cutting-room") == before
  expect tab.value("Week and supplier") == "Week ending 9 Jan" and listed(tab).is_empty()
  tab.click("Redo")
  expect listed(tab) == ["Week ending 9 Jan", "1.730 kg", "Most of it is in one rump"]
  expect sums(tab)[1] == "Brought forward 28.970"
}

test "the sample and an empty week are neither kept nor carried" {
  set_time_limit(120s)
  tab = open_tab("/")
  add_part(tab, "A", "Shin", "0.400")
  tab.click("Start my own week")
  tab.click("Clear the form")
  expect tab.is_visible("Start with the docket") and listed(tab).is_empty()
  tab.click("New week")
  expect tab.is_visible("Start with the docket") and listed(tab).is_empty()
}

test "a past week is deleted only after asking, and Undo brings it back" {
  set_time_limit(120s)
  tab = paste_docket("Rump 6kg")
  close_week(tab)
  tab.click("New week")
  kept: List<Text> = ["Untitled week", "6.000 kg", "Now the cutting sheet"]
  expect listed(tab) == kept
  tab.click("Delete Untitled week")
  tab.click("Cancel")
  expect listed(tab) == kept
  tab.click("Delete Untitled week")
  tab.click("Delete the week")
  expect listed(tab).is_empty()
  tab.click("Undo")
  expect listed(tab) == kept
}

// A test begins at 09:00 UTC on 1 March 2027.
test "a week keeps the day that it was closed on in the shop" {
  set_time_limit(120s)
  tab = open_blank_tab()
  tab.set_time_zone("Pacific/Pago_Pago")
  tab.visit("/")
  tab.click("Start my own week")
  tab.paste(docket_box, "Rump 6kg")
  tab.click("Add 1 piece")
  close_week(tab)
  open_step(tab, "Past weeks")
  expect tab.texts(css(".past-date")) == ["Feb 28, 2027"]
  wait(72h)
  tab.reload()
  open_step(tab, "Past weeks")
  expect tab.texts(css(".past-date")) == ["Feb 28, 2027"]
}

test "a closing that can't be saved leaves the week open, and not half closed" {
  set_time_limit(120s)
  tab = paste_docket("Rump 6kg")
  tab.set_storage_full(true)
  close_week(tab)
  tab.reload()
  expect sums(tab)[0] == "Delivered 6.000" and listed(tab).is_empty()
}
