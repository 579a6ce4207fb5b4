import ./standard_table { standard }

test "a primal yields only the cuts in its row" {
  expect standard.allows("Rump", "Picanha")
  expect not standard.allows("Rump", "Rolled brisket")
  expect not standard.allows("Oxtail", "Mince")
  expect standard.sources_of("Picanha") == ["Side", "Hindquarter", "Rump"]
}

test "a side yields every cut, and each comes from one of its quarters" {
  for cut, _ in standard.cuts {
    expect standard.allows("Side", cut)
    expect standard.allows("Forequarter", cut) or standard.allows("Hindquarter", cut)
  }
}

test "the standard table names no cut that it doesn't have" {
  for _, primal in standard.primals { expect primal.cuts.all(cut => standard.cuts.has(cut)) }
}

test "a name can't be blank or used twice" {
  var yields = copy standard
  expect yields.add_cut("  ") fails BadName.blank
  expect yields.add_cut(" MINCE") fails BadName.taken("Mince")
  expect yields.add_primal("rump") fails BadName.taken("Rump")
  expect yields == standard
}

test "a cut that's removed and added again comes from nowhere" {
  var yields = copy standard
  yields.remove_cut("Picanha")
  yields.add_cut("Picanha")
  expect yields.sources_of("Picanha").is_empty()
}

test "every cut starts as all beef, and so does a new one" {
  var yields = copy standard
  yields.add_cut("Faggots")
  expect yields.cuts.all((_, cut) => cut.beef_percent == 100)
}

test "a percentage of beef is read with or without its sign" {
  percent = each(1..=100)
  for typed in ["{percent}", "{percent}%", " {percent} % "] {
    expect parse_beef_percent(typed) == percent
  }
}

test "anything but a whole number from 1 to 100 is refused as a percentage of beef" {
  expect parse_beef_percent(each("0", "101", "70.5", "most", "", " ", "%", "0%", "-70")) is none
  expect parse_beef_percent(each("70%%", "%70", "7 0", "70,0", "1e2", "9".repeat(30))) is none
}
