import json
import test_tabs { css, open_tab }
import time
import ./rules/closing { ClosedWeek }
import ./rules/meat { Piece }
import ./rules/standard_table { standard }
import ./rules/week { Week }
import ./views/helpers {
  add_part, close_week, docket_box, enter, enter_waste, open_cuts, open_step, paste_docket,
  paste_week, sample_feet, set_beef, sheet_box, sums, unexplained,
}

with test_tabs

// No paste would give these weights or cuts, and the mince wouldn't be proposed for one chuck.
fn week_read_otherwise() -> Week {
  var week = Week(standard)
  week.add_piece(Piece { label: "Chuck lot 7", primal: "Chuck", weight: 10_000 })
  week.add_piece(Piece { label: "Rump 75.76CR", primal: "Rump", weight: 6420 })
  week.add_tray("Mince lot 7 and 8", "Mince", 4000)
  week.add_tray("Skirt for pasties", "Burgers", 2000)
  week.add_tray("Rump no cap", "Picanha", 1000)
  week.add_tray("Mince 4 packs each", "Mince", 500)
  for tray, piece in [0, 0, 1, 1] { week.match_tray(tray, piece) }
  week
}

// A week from start to finish

test "the week in README.md runs as it's shown" {
  set_time_limit(120s)
  tab = paste_week(
    "Rump lot 4471 6.42kg\nRump lot 4472 6.10kg\nChuck lot 4480 10.00kg",
    "Rump steak 4471 5.300\nRump steak 4472 4.100\nBraising steak 8.200\nMince 4 x 500g",
  )
  tab.click("Confirm 3 sure matches")
  tab.click("Share tray 4")
  tab.click("Split by size of piece")
  expect ["A", "B", "C"].map(piece => tab.value("Share from {piece}"))
    == ["0.570", "0.542", "0.888"]
  tab.click("Save shares")
  tab.click("On to the tickets")
  for (piece, fat) in [("A", "0.500"), ("B", "0.450"), ("C", "0.800")] {
    enter_waste(tab, piece, "0", fat)
  }

  expect tab.texts(css(".unexplained dd")) == ["0.050", "1.008", "0.112"]
  expect tab.texts(css(".finding > *")) == [
    "Most of it is in one rump",
    "1.008 kg of the missing 1.170 kg went from B (Rump lot 4472).",
  ]
}

test "matching the sample again ends at the same tickets" {
  set_time_limit(120s)
  tab = open_tab("/")
  tab.click("Match it yourself")
  expect tab.is_visible("26 trays still to place")
  tab.click("Confirm 24 sure matches")
  tab.click("Accept 2 guesses")
  tab.click("On to the tickets")
  expect tab.texts(css(".unexplained dd")) == sample_feet
}

test "a Christmas week of 400 trays adds up" {
  set_time_limit(120s)
  tab = paste_week(
    "Side #1 160kg\nSide #2 150kg",
    "briskit #1 500g\nrump stks #2 0.6\n".repeat(200),
  )
  tab.click("Confirm 400 sure matches")
  expect unexplained(tab) == ["60.000", "30.000"]
}

test "random use never panics" {
  set_time_limit(120s)
  tab = open_tab("/")
  open_step(tab, each("Docket", "Cutting sheet", "Yield table"))
  tab.run_random_steps(30)
}

// Undo, new weeks and two tabs

test "changes are undone and redone, by button or by key" {
  tab = open_tab("/")
  expect tab.is_disabled("Undo")
  enter(tab, "Fat from C", "1")
  enter(tab, "Fat from C", "2")
  tab.click("Undo")
  expect tab.value("Fat from C") == "1.000"
  tab.press("ctrl+z")
  expect tab.value("Fat from C") == "0.580"
  if each(true, false) { tab.click("Redo") } else { tab.press("ctrl+shift+z") }
  tab.reload()
  expect tab.value("Fat from C") == "1.000"
}

test "only the last 200 changes can be undone" {
  set_time_limit(240s)
  tab = open_tab("/")
  for grams in 1..=201 { enter(tab, "Fat from B", "{grams}g") }
  for _ in 0..200 { tab.click("Undo") }
  expect tab.is_disabled("Undo") and tab.value("Fat from B") == "0.001"
}

test "the untouched sample gives way to an empty form without a question" {
  tab = open_tab("/")
  tab.click("Start my own week")
  expect tab.is_visible("Start with the docket") and not tab.is_visible("Start my own week")
  expect tab.texts(css(".sums dd")) == ["0.000 kg", "0.000 kg", "0.000 kg", "0.000 kg"]
  enter(tab, "Week and supplier", "9 January")
  tab.reload()
  expect tab.value("Week and supplier") == "9 January"
}

test "work is cleared only after asking, and Undo brings it back" {
  tab = open_tab("/")
  enter(tab, "Fat from C", "1")
  tab.click("New week")
  tab.click("Cancel")
  expect tab.count(css(".loss")) == 6
  tab.click("New week")
  tab.click("Clear the form")
  expect tab.count(css(".loss")) == 0
  tab.click("Undo")
  expect tab.texts(css(".loss.high span.figure")) == ["0.975 kg"]
}

test "a docket or a cutting sheet alone is closed only after asking" {
  tab = open_tab("/")
  tab.click("Start my own week")
  (step, box) = each(("Docket", docket_box), ("Cutting sheet", sheet_box))
  open_step(tab, step)
  tab.paste(box, "Shin 3kg")
  tab.click(css(".paste .primary"))
  tab.click("New week")
  expect tab.is_visible("Close the week")
}

test "two tabs keep each other's work, and neither can undo it" {
  first = open_tab("/")
  second = open_tab("/")
  first.type("Fat from B", "0.5")
  enter(second, "Fat from C", "0.6")
  first.press("enter")
  for tab in [first, second] {
    expect tab.value("Fat from B") == "0.500" and tab.value("Fat from C") == "0.600"
  }

  expect second.is_disabled("Undo")
}

// Saved weeks

test "a saved week that breaks a rule isn't believed" {
  tab = open_tab("/")
  enter(tab, "Fat from C", "1")
  saved = tab.stored(:unsent, "cutting-room") else panic("it was saved")
  broken = each(`"piece":2,"grams":2261`, `"piece":4,"grams":2260`, `"piece":9,"grams":2260`)
  tab.store(:unsent, "cutting-room", saved.replace(`"piece":2,"grams":2260`, broken))
  tab.reload()
  expect tab.has_text(css(".alert"), "couldn't be read")
  expect tab.texts(css(".unexplained dd")) == sample_feet
}

test "nor is one with an impossible part, or an uncut piece that has been cut" {
  tab = open_tab("/")
  add_part(tab, "A", "Shin", "0.4")
  saved = tab.stored(:unsent, "cutting-room") else panic("it was saved")
  (right, wrong) =
    each((`"primal":"Shin"`, `"primal":"Rump"`), (`"fat":580`, `"fat":580,"uncut":{}`))
  tab.store(:unsent, "cutting-room", saved.replace(right, wrong))
  tab.reload()
  expect tab.has_text(css(".alert"), "couldn't be read")
}

test "a week that was saved before there was a cold room opens as it was" {
  tab = open_tab("/")
  tab.store(
    :unsent,
    "cutting-room",
    """
      \{"title":"2 Jan","allowance":2.0,"week":\{"yields":\{
      "primals":\{"Rump":\{"other_names":[],"cuts":["Rump steak"]}},
      "cuts":\{"Rump steak":\{"other_names":[],"is_from_trim":false}}},
      "pieces":[[1,\{"label":"Rump 4471","primal":"Rump","weight":6000,"bone":0,"fat":500}]],
      "trays":[[0,\{"label":"Steaks","cut":"Rump steak","weight":4500,
      "shares":[\{"piece":1,"grams":4500}]}]],"next_piece":2,"next_tray":1},"is_sample":false}
      """,
  )
  tab.reload()
  expect tab.texts(css("#ticket-1 dd.figure")) == ["6.000", "4.500", "4.500", "1.000"]
  expect tab.texts(css(".sums dd")) == ["6.000 kg", "4.500 kg", "0.500 kg", "1.000 kg"]
  expect tab.is_visible("All of it is in one rump")
}

test "weeks that were saved before cuts had a percentage of beef open with the same figures" {
  set_time_limit(120s)
  week = """
    \{"yields":\{"primals":\{"Chuck":\{"other_names":[],"cuts":["Sausages"]}},
    "cuts":\{"Sausages":\{"other_names":["links"],"is_from_trim":true}}},
    "pieces":[[0,\{"label":"Chuck","primal":"Chuck","weight":6000,"bone":0,"fat":900,"parts":[]}]],
    "trays":[[0,\{"label":"Links","cut":"Sausages","weight":5005,
    "shares":[\{"piece":0,"grams":5005}]}]],"next_piece":1,"next_tray":1}
    """
  closed = """
    \{"number":1,"title":"2 Jan","closed_on":"2027-01-02","allowance":2.0,"week":{week}}
    """
  tab = open_tab("/")
  tab.store(
    :unsent,
    "cutting-room",
    """
      \{"title":"9 Jan","allowance":2.0,"week":{week},"is_sample":false,"past":[{closed}]}
      """,
  )
  tab.reload()
  figures: List<Text> = [
    "Delivered 6.000",
    "Less trays 5.005",
    "Less bone and fat 0.900",
    "Missing 0.095",
  ]
  expect sums(tab) == figures
  open_cuts(tab)
  expect tab.value("Beef in Sausages, %") == "100"

  enter(tab, "Beef in Sausages, %", "70")
  expect unexplained(tab) == ["1.596"]
  open_step(tab, "Past weeks")
  tab.click("Open 2 Jan")
  expect sums(tab) == figures and tab.texts(css(".cut > *")) == ["1 Links", "5.005"]
}

test "a saved week isn't read again, whether it's open or closed" {
  set_time_limit(120s)
  week = week_read_otherwise()
  closed_on = time.Date.parse("2027-01-02") else panic("it's a date")
  closed = ClosedWeek { number: 1, title: "Old", closed_on, allowance: 2.0, week, notice: none }
  form = desk.Form { title: "", allowance: 2.0, week, is_sample: false, past: [Frozen.of(closed)] }
  tab = open_tab("/")
  tab.store(:unsent, "cutting-room", json.encode(form))
  tab.reload()

  // An edit of the table reads just the unknown names again.
  set_beef(tab, "Sausages", "70")
  open_step(tab, "Cutting sheet")
  expect [1, 2, 3, 4].map(tray => tab.value("Cut in tray {tray}"))
    == ["Mince", "Burgers", "Picanha", "Mince"]
  expect unexplained(tab) == ["4.000", "4.920"]

  open_step(tab, "Past weeks")
  tab.click("Open Old")
  expect tab.texts(css(".unexplained dd")) == ["4.000", "4.920"]
}

// Phones

test "every step fits a phone" {
  set_time_limit(120s)
  tab = open_tab("/")
  tab.resize(360, 740)
  tab.click("Match it yourself")
  for step in Step.all {
    open_step(tab, step.title)
    expect not tab.overflows_horizontally(css("html"))
  }
}

test "the cold room and the past weeks fit a phone, with every tab in sight" {
  set_time_limit(120s)
  tab = paste_docket("Hindquarter lot 5102 70kg\nFillet 3kg")
  tab.resize(360, 740)
  enter(tab, "Week and supplier", "Week_ending_9_January_from_Harrow_Vale_Meats_docket_20417")
  expect not tab.overflows_horizontally(css("[role=tablist]"))
  open_step(tab, "Tickets")
  add_part(tab, "A", "Thick flank", "8")
  tab.click("Not cut yet: B")
  expect not tab.overflows_horizontally(css("html"))

  close_week(tab)
  for step in ["Docket", "Tickets", "Past weeks"] {
    open_step(tab, step)
    expect not tab.overflows_horizontally(css("html"))
  }

  tab.click(css("button", showing: "Open"))
  expect tab.is_visible("Back to this week") and not tab.overflows_horizontally(css("html"))
}
