import ../lines { parse }

test "a label keeps its commas, or its weight, only if its lots need them" {
  (line, label) = each(
    ("Mince, lean, lot 7, 4kg", "Mince lean lot 7"),
    ("Mince lot 7, 8 x 500g", "Mince lot 7 8 x 500g"),
    ("Mince lot 7, 8, 4.000", "Mince lot 7, 8"),
    ("Mince lot 7 4.000 + 8 bones", "Mince lot 7 4.000kg + 8 bones"),
  )
  expect parse(line).label == label
}

test "a comma stands for a bracket that parts a listed lot from a month" {
  expect parse("Mince lot 7 and 8 (Jan 2027) 4.000kg").label == "Mince lot 7 and 8, Jan 2027"
}
