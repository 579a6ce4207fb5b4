import test_tabs { css, open_tab }
import ./helpers {
  enter, open_step, paste_docket, paste_week, pick_source, sample_feet, sums, unexplained, was_told,
  week_with_meat_hanging,
}

with test_tabs

test "each piece has a ticket whose figures add up" {
  tab = open_tab("/")
  expect tab.texts(css(".unexplained dd")) == sample_feet
  expect tab.texts(css("#ticket-2 .cut dt"))
    == ["14 Rump steak 4472", "15 Rump cap 4472", "16 Tri-tip", "27 Steak mince 16 x 500g (share)"]
  expect tab.texts(css("#ticket-2 dd.figure"))
    == ["6.880", "2.260", "1.275", "0.720", "0.650", "4.905", "1.395"]
  expect tab.value("Bone from C") == "0.000" and tab.value("Fat from C") == "0.580"
  expect tab.texts(css("#ticket-2 footer > *")) == ["Over allowance", "20.3%"]
  expect tab.texts(css("#ticket-1 footer > *")) == ["Within allowance", "1.2%"]
}

test "bone and fat come off the foot, which is flagged if it goes negative" {
  tab = open_tab("/")
  enter(tab, "Bone from C", "1,2")
  expect tab.texts(css("#ticket-2 .unexplained dd")) == ["0.195"]
  enter(tab, "Fat from C", "800g")
  expect tab.value("Fat from C") == "0.800"
  expect tab.texts(css("#ticket-2 .unexplained dd")) == ["−0.025"]
  expect tab.texts(css("#ticket-2 .stamp")) == ["More than delivered"]
}

test "a weight that can't be read is turned down, and the old one stays" {
  tab = open_tab("/")
  enter(tab, "Fat from C", "-3")
  expect was_told(tab, "“-3” isn't a weight")
  expect tab.value("Fat from C") == "0.580"
}

test "a blank leaves its ticket unfinished, and is still blank after a reload" {
  tab = open_tab("/")
  enter(tab, "Fat from C", "")
  tab.reload()
  expect tab.value("Fat from C") == ""
  expect tab.texts(css("#ticket-2 .unexplained dd")) == ["1.975"]
  expect tab.texts(css("#ticket-2 .stamp")) == ["Not finished"]
}

test "the printout has the tickets and any unplaced tray, whichever step is open" {
  tab = open_tab("/")
  open_step(tab, "Cutting sheet")
  pick_source(tab, 16, "Unmatch")
  expect tab.is_visible(css(".tally")) and not tab.is_visible(css("#ticket-2"))

  tab.set_printing(true)
  expect tab.texts(css("#ticket-2 .unexplained dd")) == ["2.115"]
  expect tab.texts(css(".unplaced")) == ["On no ticket yet: Tray 16 (Tri-tip) 0.720 kg"]
  expect tab.is_visible("Checked by") and tab.is_visible("1 tray still to place")
  expect not tab.is_visible(css(".tally")) and not tab.is_visible("New week")
}

test "the stamps follow the allowance, which is never taken off a figure" {
  tab = open_tab("/")
  enter(tab, "Allowance for drip and saw", "1.1")
  expect tab.texts(css(".stamp"))[..3] == ["Within allowance", "Over allowance", "Over allowance"]
  expect tab.texts(css(".unexplained dd")) == sample_feet
}

test "a ticket that's one gram overdrawn is flagged on the printout" {
  tab = open_tab("/")
  enter(tab, "Bone from B", "76g")
  tab.set_printing(true)
  expect tab.is_visible("−0.001") and tab.is_visible("More than delivered")
  expect tab.is_visible("More came out than went in")
}

test "a figure that's still being typed isn't printed on a ticket that doesn't count it" {
  tab = open_tab("/")
  tab.type("Fat from C", "1.5")
  tab.set_printing(true)
  expect not tab.is_visible("Fat from C")

  figures = tab.texts(css("#ticket-2 :is(.cuts, .waste, .unexplained) dd"))
  expect figures.filter_map(figure => weight.parse(figure)).sum() == 6880
}

test "no figure on the printout comes from a field, whichever step is open" {
  set_time_limit(120s)
  tab = open_tab("/")
  enter(tab, "Allowance for drip and saw", "1.5")
  open_step(tab, each("Docket", "Cutting sheet", "Tickets"))
  expect tab.is_visible(css("input.figure"))

  tab.set_printing(true)
  expect not tab.is_visible(css("input.figure"))
  expect tab.texts(css(".key span.figure")) == ["1.5"]
}

test "with the hanging meat counted, the finding is the rump that lost a kilo" {
  set_time_limit(120s)
  tab = week_with_meat_hanging()
  expect unexplained(tab) == ["0.700", "1.000", "0.030"]
  expect tab.texts(css(".stamp")) == ["Within allowance", "Over allowance", "Within allowance"]
  expect sums(tab) == [
    "Delivered 79.000",
    "Less trays 36.500",
    "Less bone and fat 11.800",
    "Less cold room 28.970",
    "Missing 1.730",
  ]
  expect tab.texts(css(".finding h2")) == ["Most of it is in one rump"]
  expect tab.is_visible("Bone from B") and not tab.is_visible("Bone from C")
  expect tab.is_visible("Add a part to B") and not tab.is_visible("Add a part to C")

  tab.set_printing(true)
  expect tab.texts(css("#ticket-2 .cold > *")) == ["Cold room: not cut yet", "2.970"]
}

test "an uncut rump takes no tray, and follows its docket weight until it's unmarked" {
  set_time_limit(120s)
  tab = paste_week("Rump 6kg\nRump 7kg", "Rump steak 5.400")
  expect tab.is_visible("Accept 1 guess")
  open_step(tab, "Tickets")
  tab.click("Not cut yet: B")
  open_step(tab, "Cutting sheet")
  expect tab.texts(css(".shown")) == ["A · Rump?"]
  pick_source(tab, 1, "B · Rump (not cut yet)")
  expect was_told(tab, "B (Rump) is marked “Not cut yet”")
  tab.click("Confirm 1 sure match")
  open_step(tab, "Tickets")
  tab.click("Not cut yet: A")
  expect was_told(tab, "A (Rump) has a tray on its ticket") and not tab.is_checked("Not cut yet: A")

  open_step(tab, "Docket")
  enter(tab, "Weight of B", "7.100")
  expect sums(tab)[3] == "Less cold room 7.100"
  open_step(tab, "Tickets")
  tab.click("Not cut yet: B")
  expect tab.texts(css("#ticket-1 :is(.unexplained dd, .stamp)")) == ["7.100", "Not finished"]
}

test "an uncut piece can't weigh nothing, and a blank puts it back to its own weight" {
  tab = paste_docket("Rump 6kg")
  open_step(tab, "Tickets")
  tab.click("Not cut yet: A")
  enter(tab, "What A weighs now", "5.9")
  enter(tab, "What A weighs now", "0")
  expect was_told(tab, "It has to weigh something") and tab.value("What A weighs now") == "5.900"
  enter(tab, "What A weighs now", "")
  expect tab.value("What A weighs now") == "6.000" and unexplained(tab) == ["0.000"]
}

test "a tray whose only source is uncut says so" {
  tab = paste_week("Rump 6kg", "Rump steak 2kg\nBrisket 2kg")
  open_step(tab, "Tickets")
  tab.click("Not cut yet: A")
  open_step(tab, "Cutting sheet")
  expect tab.texts(css(".note"))
    == ["only a piece that's not cut yet yields it", "nothing on the docket yields it"]
}
