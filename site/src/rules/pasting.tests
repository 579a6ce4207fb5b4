import ./fixtures { rump, small_week, steak }

test "a paste adds its readable lines after those that are there" {
  var week = small_week()
  week.match_tray(steak, rump)
  reading = scan(:sheet, "Saturday\r\n\r\nrump cap 1.2kg\r\nSpecial 300g\r\n", week.yields)
  expect reading.skipped == [Skipped { text: "Saturday", why: :no_weight }]

  add(edit week, :sheet, reading.entries)
  expect week.trays.values()[3..].map(tray => tray.cut else "?") == ["Picanha", "?"]
  expect week.trays[steak].only_source() == rump
}

test "the same word is a primal on a docket and a cut on a sheet" {
  yields = small_week().yields
  expect scan(:docket, "sirloin 5kg", yields).entries[0].row == "Striploin"
  expect scan(:sheet, "sirloin 5kg", yields).entries[0].row == "Sirloin steak"
}

test "a repeat has the same label and weight, on the same paper" {
  expect is_repeat(small_week(), :docket, Line { label: "Rump", weight: 6000 })
  expect not is_repeat(small_week(), :docket, Line { label: "Rump", weight: 6001 })
  expect not is_repeat(small_week(), :sheet, Line { label: "Rump", weight: 6000 })
  expect is_repeat(small_week(), :sheet, Line { label: "Mince", weight: 2000 })
  expect not is_repeat(small_week(), :sheet, Line { label: "Mince", weight: 3500 })
}

test "a docket's line that isn't meat can be a piece, whose primal is left to choose" {
  docket = "Net wt 16.42kg\nDelivery charge 5.00\nRump (6.42kg) (£75.76)\nRump 6.42 tare 0.2kg"
  entries = scan(:docket, docket, small_week().yields).entries
  expect entries.map(entry => "{entry.row else "?"} {entry.line.weight}")
    == ["? 16420", "? 5000", "Rump 6420", "Rump 200"]
}
