// What's read from a line as a whole, and which reason wins. Each job's tests are in lines/.

test "any weight is read back from a line" (grams: Weight) {
  line = each("Rump #2 {weight.kg(grams)}", "Rump #2\t{weight.kilos(grams)}", "{grams}g Rump #2")
  expect parse(line) == Line { label: "Rump #2", weight: grams }
}

test "any text is read or refused, without a panic" (text: Text) {
  line = parse(each(text, "{text} 2kg")) catch _ { return }
  expect not line.label.is_empty()
}

test "a doubtful line is refused with its reason" {
  expect parse(each("Rump 3.5 lb", "Rump 14 lbs 80.25")) fails Unread.no_weight
  expect parse(each("Rump 6.42 12.50", "Mince 500g packs 4kg")) fails Unread.several_weights
  expect parse(each("Rump 0kg", "Rump 6420 kg", "Rump 6.4205")) fails Unread.bad_weight
  expect parse("6.42 kg") fails Unread.no_name
  expect parse("Rump returned -6.42 kg") fails Unread.credit
  expect parse("TOTAL: 94.02 kg") fails Unread.total
}

test "a line with two things wrong gets one reason" {
  is_piece = each(true, false)
  expect parse(each("Total credit 6.42kg", "Net weight -16.42kg"), is_piece) fails Unread.total
  expect parse(each("Net weight CR 16.42kg", "Rump 14lb -£75.76"), is_piece) fails Unread.credit
  expect parse("Rump 6.42* 11.80 75.76", is_piece) fails Unread.several_weights
  expect parse("Rump 14lb 6.42 11.80", is_piece) fails Unread.no_weight
  expect parse("Rump 14lb2oz 6.42 11.80", is_piece) fails Unread.several_weights
}

test "a piece that's too heavy is told so, before it's told to drop its count" {
  expect parse("Rump 2 x 600kg", is_piece: true) fails Unread.bad_weight
}
