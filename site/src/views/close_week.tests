import test_tabs { css, open_tab }
import ./helpers {
  add_part, close_week, docket_box, enter, finish_second_week, open_step, paste_docket, pick_source,
  sheet_box, sums, unexplained, was_told, week_with_meat_hanging,
}

with test_tabs

test "New week gives the finding and what will be carried, and can be turned down" {
  set_time_limit(120s)
  tab = week_with_meat_hanging()
  before = sums(tab)
  tab.click("New week")
  expect tab.texts(css(".last-word h3")) == ["Most of it is in one rump"]
  expect tab.texts(css(".carried li > *")) == [
    "A", "Loin Hindquarter lot 5102", "18.000 kg", "B", "Rump Hindquarter lot 5102", "8.000 kg",
    "C", "Fillet Fillet lot 77", "2.970 kg",
  ]
  tab.click("Cancel")
  expect sums(tab) == before
}

test "the new week brings the cold room forward, and says where from" {
  set_time_limit(120s)
  tab = week_with_meat_hanging()
  close_week(tab)
  expect sums(tab) == [
    "Delivered 0.000",
    "Brought forward 28.970",
    "Less trays 0.000",
    "Less bone and fat 0.000",
    "Missing 28.970",
  ]
  if each(true, false) { enter(tab, "Weight of B", "7") } else { tab.click("Remove piece B") }
  expect was_told(tab, "B (Hindquarter lot 5102) was brought forward")
  expect tab.value("Weight of B") == "8.000"

  open_step(tab, "Tickets")
  expect tab.texts(css(".ticket h3")) == ["Loin", "Rump", "Fillet"]
  expect tab.texts(css(".ticket hgroup p:not(.origin)"))
    == ["Hindquarter lot 5102", "Hindquarter lot 5102", "Fillet lot 77"]
  expect tab.texts(css(".origin")).map(text => "{text.cut(',').0}")
    == ["A", "A", "C"].map(piece => "From {piece} of “Week ending 9 Jan”")
  expect tab.texts(css(".delivered dt")).all(text => text.lower_ascii() == "brought forward, kg")
  expect tab.texts(css(".delivered dd")) == ["18.000", "8.000", "2.970"]
  expect not tab.is_checked("Not cut yet: C") and tab.value("Bone from A") == ""
}

test "carried meat takes next week's trays by its lot, and can be carried again" {
  set_time_limit(120s)
  tab = week_with_meat_hanging()
  finish_second_week(tab)
  expect unexplained(tab) == ["0.200", "0.100", "0.000", "0.100"]
  expect sums(tab) == [
    "Delivered 6.500", "Brought forward 28.970", "Less trays 19.200", "Less bone and fat 3.900",
    "Less cold room 11.970", "Missing 0.400",
  ]
  expect tab.texts(css(".finding h2")) == ["It's a little everywhere"]

  close_week(tab)
  open_step(tab, "Tickets")
  expect tab.texts(css(".ticket h3, .delivered dd")) == ["Striploin", "9.000", "Fillet", "2.970"]
  expect tab.has_text(css("#ticket-1 .origin"), "From C of an untitled week, closed ")
}

test "two parts of one piece can be told apart when a tray is matched or shared" {
  set_time_limit(120s)
  tab = paste_docket("Side 150kg")
  open_step(tab, "Tickets")
  for primal in ["Loin", "Rump"] { add_part(tab, "A", primal, "8") }
  close_week(tab)
  open_step(tab, "Cutting sheet")
  tab.paste(sheet_box, "Mince 1kg")
  tab.click("Add 1 tray")
  pick_source(tab, 1, "B · Rump, from Side")
  expect unexplained(tab) == ["8.000", "7.000"]
  pick_source(tab, 1, "Share among several…")
  expect tab.texts(css("dialog label")) == ["A · Loin, from Side", "B · Rump, from Side"]
}

test "an unfinished, overdrawn week closes too, and the question has its waiting lines" {
  set_time_limit(120s)
  tab = paste_docket("Loin 12kg\nSaturday")
  open_step(tab, "Tickets")
  add_part(tab, "A", "Fillet", "12.5")
  tab.click("New week")
  expect tab.has_text(css(".last-word"), "More came out than went in")
  expect tab.has_text(css(".last-word"), "1 line waits in the docket's box")
  tab.click("Close the week")
  expect sums(tab)[1] == "Brought forward 12.500"

  open_step(tab, "Tickets")
  enter(tab, "Bone from A", "13")
  expect tab.texts(css(".stamp")) == ["More than brought forward"]
  tab.click("New week")
  expect tab.has_text(css(".carried"), "nothing will be carried")
}

test "two tabs that both ask to close a week close it once" {
  set_time_limit(120s)
  first = paste_docket("Rump 6kg")
  open_step(first, "Tickets")
  first.click("Not cut yet: A")
  second = open_tab("/")
  second.click("New week")
  expect second.is_visible("Close the week")
  close_week(first)
  expect not second.is_visible("Close the week") and sums(second)[1] == "Brought forward 6.000"
}

test "agreeing to clear the sample doesn't clear a week that another tab has begun" {
  set_time_limit(120s)
  first = open_tab("/")
  enter(first, "Fat from C", "1")
  first.click("New week")
  second = open_tab("/")
  second.click("New week")
  second.click("Clear the form")
  second.paste(docket_box, "Rump 6kg")
  second.click("Add 1 piece")
  first.click("Clear the form")
  expect first.is_visible("Close the week") and sums(first)[0] == "Delivered 6.000"
}
