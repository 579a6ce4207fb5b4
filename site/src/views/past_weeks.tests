import json
import test_tabs { BrowserTab, css, open_blank_tab, open_tab, wait }
import ../rules/sample
import ./helpers {
  add_part, close_week, docket_box, enter, finish_second_week, sheet_box, strike_out, open_step,
  paste_docket, sums, week_with_meat_hanging,
}

with test_tabs

fn listed(tab: BrowserTab) -> List<Text> {
  open_step(tab, "Past weeks")
  tab.texts(css(".past-title, .past-missing, .past-finding"))
}

test "one Undo takes back the closing, and Redo closes it again" {
  set_time_limit(120s)
  tab = week_with_meat_hanging()
  before = tab.stored(:unsent, "cutting-room")
  close_week(tab)
  tab.click("Undo")
  expect tab.stored(:unsent, "cutting-room") == before
  expect tab.value("Week and supplier") == "Week ending 9 Jan" and listed(tab).is_empty()
  tab.click("Redo")
  expect listed(tab) == ["Week ending 9 Jan", "1.730 kg", "Most of it is in one rump"]
  expect sums(tab)[1] == "Brought forward 28.970"
}

test "the sample and an empty week are neither kept nor carried" {
  set_time_limit(120s)
  tab = open_tab("/")
  add_part(tab, "A", "Shin", "0.400")
  tab.click("Start my own week")
  tab.click("Clear the form")
  expect tab.is_visible("Start with the docket") and listed(tab).is_empty()
  tab.click("New week")
  expect tab.is_visible("Start with the docket") and listed(tab).is_empty()
}

test "a past week is deleted only after asking, and Undo brings it back" {
  set_time_limit(120s)
  tab = paste_docket("Rump 6kg")
  close_week(tab)
  tab.click("New week")
  kept: List<Text> = ["Untitled week", "6.000 kg", "Now the cutting sheet"]
  expect listed(tab) == kept
  tab.click("Delete Untitled week")
  tab.click("Cancel")
  expect listed(tab) == kept
  tab.click("Delete Untitled week")
  tab.click("Delete the week")
  expect listed(tab).is_empty()
  tab.click("Undo")
  expect listed(tab) == kept
}

// A test begins at 09:00 UTC on 1 March 2027.
test "a week keeps the day that it was closed on in the shop" {
  set_time_limit(120s)
  tab = open_blank_tab()
  tab.set_time_zone("Pacific/Pago_Pago")
  tab.visit("/")
  tab.click("Start my own week")
  tab.paste(docket_box, "Rump 6kg")
  tab.click("Add 1 piece")
  close_week(tab)
  open_step(tab, "Past weeks")
  expect tab.texts(css(".past-date")) == ["Feb 28, 2027"]
  wait(72h)
  tab.reload()
  open_step(tab, "Past weeks")
  expect tab.texts(css(".past-date")) == ["Feb 28, 2027"]
}

test "a closing that can't be saved leaves the week open, and not half closed" {
  set_time_limit(120s)
  tab = paste_docket("Rump 6kg")
  tab.set_storage_full(true)
  close_week(tab)
  tab.reload()
  expect sums(tab)[0] == "Delivered 6.000" and listed(tab).is_empty()
}

// All that's on the printout below its heading.
fn printed(tab: BrowserTab) -> List<Text> {
  tab.set_printing(true)
  texts =
    tab.texts(css(".summary :is(h2, .finding p, .waiting, li, .key .figure, dt, dd), .ticket"))
  tab.set_printing(false)
  texts
}

test "a closed week reads and prints as it stood, whatever is done afterward" {
  set_time_limit(240s)
  tab = week_with_meat_hanging()
  (paper, figures) = (printed(tab), sums(tab))
  finish_second_week(tab)
  close_week(tab)
  enter(tab, "Allowance for drip and saw", "20")
  strike_out(tab, "Hindquarter", 8)
  expect tab.count(css(".chip", showing: "Topside joint")) == 0
  open_step(tab, "Cutting sheet")
  tab.type(sheet_box, "Shin 3kg")
  tab.reload()
  expect tab.is_visible(css(".waiting"))
    and listed(tab) == [
      "Untitled week",
      "0.400 kg",
      "It's a little everywhere",
      "Week ending 9 Jan",
      "1.730 kg",
      "Most of it is in one rump",
    ]

  for deletes_newer in [false, true] {
    if deletes_newer {
      tab.click("Delete Untitled week")
      tab.click("Delete the week")
    }

    tab.click("Open Week ending 9 Jan")
    expect sums(tab) == figures and printed(tab) == paper and not tab.is_visible(css(".waiting"))
    expect tab.texts(css("#ticket-1 .stamp, .key .figure")) == ["2.0", "Over allowance"]
    tab.click("Back to this week")
  }

  expect listed(tab).size == 3 and sums(tab)[1] == "Brought forward 11.970"
}

test "a closed week is marked so, keeps its notice, and has nothing to edit it with" {
  set_time_limit(120s)
  tab = paste_docket("Loin 12kg\nRump 6kg\nSaturday")
  open_step(tab, "Tickets")
  add_part(tab, "A", "Fillet", "2")
  tab.click("Not cut yet: B")
  close_week(tab)
  tab.click("Clear")
  open_step(tab, "Past weeks")
  tab.click("Open Untitled week")
  expect tab.texts(css(".waiting"))
    == ["1 line waits in the docket's box. The figures leave it out."]
  expect tab.texts(css(".cold dd")) == ["2.000", "6.000"]
  expect tab.count(css("input, select, textarea")) == 0
  expect tab.texts(css("button")) == ["Print tickets", "Back to this week"]

  saved = tab.stored(:unsent, "cutting-room")
  tab.press("ctrl+z")
  expect tab.stored(:unsent, "cutting-room") == saved
  tab.set_printing(true)
  expect tab.has_text(css(".closed-note"), "can't be edited") and tab.is_visible("Untitled week")
}

test "a closed week is put away if another tab deletes it" {
  set_time_limit(120s)
  tab = paste_docket("Rump 6kg")
  close_week(tab)
  open_step(tab, "Past weeks")
  tab.click("Open Untitled week")
  other = open_tab("/")
  open_step(other, "Past weeks")
  other.click("Delete Untitled week")
  expect tab.is_visible("Back to this week")
  other.click("Delete the week")
  expect not tab.is_visible("Back to this week") and listed(tab).is_empty()
}

test "the oldest of five years of weeks can be reached and opened" {
  set_time_limit(120s)
  closed_on = time.Date.parse("2027-01-09") else panic("it's a date")
  week = sample.finished()
  past = List.filled_by(260, at => {
    number = 260 - at
    Frozen.of(ClosedWeek {
      number,
      title: "Week {number}",
      closed_on,
      allowance: 2.0,
      week,
      notice: none,
    })
  })

  form = desk.Form { title: "", allowance: 2.0, week, is_sample: false, past }
  tab = open_tab("/")
  tab.resize(each(360, 1280), 740)
  tab.store(:unsent, "cutting-room", json.encode(form))
  tab.reload()
  open_step(tab, "Past weeks")
  expect tab.texts(css(".past-title"))[0] == "Week 260"
  for _ in 0..3 { tab.scroll_by(css("html"), 0, 100_000) }
  tab.click("Open Week 1")
  expect tab.texts(css(".closed-title")) == ["Week 1"] and sums(tab)[3] == "Missing 2.190"
}
