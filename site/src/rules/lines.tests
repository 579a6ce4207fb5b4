import ./lines/fixtures { PackSize, weight_read }

test "packs are multiplied out" {
  expect parse(each("Mince 4 x 500g", "Mince 4x500g", "Mince 4×500 g"))
    == Line { label: "Mince 4 x 500g", weight: 2000 }
}

test "a count after a pack size in grams is multiplied out too" {
  expect parse(each("Mince 500g x 8", "Mince 500gx8", "Mince 500 g × 8"))
    == Line { label: "Mince 500g x 8", weight: 4000 }
  expect parse("Mince 500g X8") == Line { label: "Mince 500g X8", weight: 4000 }
  expect parse("Mince 500g x 8 #4471") == Line { label: "Mince 500g x 8 #4471", weight: 4000 }
  expect parse(each("Mince 500g x 0", "Mince 501g x 999")) fails Unread.bad_weight
}

test "a count that could mean two things is refused" {
  expect parse(each("Rump steak 2.140 x 8", "Rump 13.2kg x 2")) fails Unread.each_or_all
  expect parse("Mince 2 x 500g x 8") fails Unread.two_counts
  expect parse(
    each("Mince 100g x 4471", "Mince 4471 x 100g", "Mince 500g x 1/2")
  ) fails Unread.unclear_count
}

test "kilograms still take a count before them, or a price after them" {
  expect parse("Rump steak 4x 1.2kg").weight == 4800
  expect parse("Rump steak 8 x 2.140kg").weight == 17_120
  expect parse(each("Rump 6.42kg x 11.80", "Rump 6.42 x11.80", "Rump 4471 x 6.42kg")).weight == 6420
}

test "a marked price or a size after an x isn't a count" {
  after = each("£12", "12 €", "12/kg", "12 / kg", "12 per kg", "12/lb", "8oz")
  expect parse("Skirt {each("620g", "0.62kg")} x {after}").weight == 620
}

test "a pack size isn't taken for the weight in the next cell" {
  expect parse(each("Burgers 150g 2.400", "Burgers 150g\t2.400")) fails Unread.size_or_weight
}

test "a doubtful line is refused with its reason" {
  expect parse(each("Rump 3.5 lb", "Rump 14 lbs 80.25")) fails Unread.no_weight
  expect parse(each("Rump 6.42 12.50", "Mince 500g packs 4kg")) fails Unread.several_weights
  expect parse(each("Rump 0kg", "Rump 6420 kg", "Rump 6.4205")) fails Unread.bad_weight
  expect parse("6.42 kg") fails Unread.no_name
  expect parse("Rump returned -6.42 kg") fails Unread.credit
  expect parse("TOTAL: 94.02 kg") fails Unread.total
}

test "any weight is read back from a line" (grams: Weight) {
  line = each("Rump #2 {weight.kg(grams)}", "Rump #2\t{weight.kilos(grams)}", "{grams}g Rump #2")
  expect parse(line) == Line { label: "Rump #2", weight: grams }
}

type PackCount = Int where 0 <= it <= 1200

test "packs weigh their size times their count, whichever is written first" (
  grams: PackSize,
  count: PackCount,
) {
  size = "{grams}{each("g", " g", " GRAMS")}"
  times = each(" x ", "x", " X", "x ", "×")
  packs = each("{count}{times}{size}", "{size}{times}{count}")
  line = each("Mince {packs}", "{packs} ox cheek #4471", "Mince\t{packs} per tray\t£8.50")

  // Four digits could be a lot number, so that line is refused, as one of over 500 kg is.
  expect weight_read(line) == if count < 1000 { Weight.of(grams * count) } else { none }
}

test "a doubtful count never gives a weight" (grams: PackSize, count: PackCount) {
  times = each(" x ", "x", " X", "x ", "×")
  size = each(weight.kilos(grams), weight.kg(grams), "{weight.kilos(grams)}kg", "2{times}{grams}g")
  expect weight_read("Rump steak {size}{times}{count}{each("", " #4471")}") is none
}

test "any text is read or refused, without a panic" (text: Text) {
  line = parse(each(text, "{text} 2kg")) catch _ { return }
  expect not line.label.is_empty()
}

test "a lot number isn't taken for a count of packs" {
  lot = each("lot 12", "batch no. 12", "# 12", "tag UK 12", "lot A 4")
  expect parse("Mince {lot} x {each("500g", "1.2kg")}") fails Unread.unclear_count
  expect parse(each("Mince {lot} 4 x 500g", "Mince lot A 500g x 4")).weight == 2000
}

test "a pack size isn't taken for the whole weight" {
  line = each(
    "Mince 4 packs of 500g",
    "Mince 500g packs x 4",
    "Mince x8 500g",
    "8 x Mince 500g",
    "Mince 500g x 8 x 2",
    "Mince 1kg bags 8.000",
    "Mince 1kg bags x 8",
    "Rump 1 250 g",
    "Rump 6,42kg,11.80",
    "Burgers 150g\t16",
    "4 rump steaks 850g",
    "Rump 7kg 11.80",
  )
  expect parse(line) fails Unread.size_or_weight
  expect Unread.size_or_weight.reason.contains("whole weight in kg with decimals, as in 0.850kg")
}

test "a line with two things wrong gets one reason" {
  is_piece = each(true, false)
  expect parse(each("Total credit 6.42kg", "Net weight -16.42kg"), is_piece) fails Unread.total
  expect parse(each("Net weight CR 16.42kg", "Rump 14lb -£75.76"), is_piece) fails Unread.credit
  expect parse("Rump 6.42* 11.80 75.76", is_piece) fails Unread.several_weights
  expect parse("Rump 14lb 6.42 11.80", is_piece) fails Unread.no_weight
  expect parse("Rump 14lb2oz 6.42 11.80", is_piece) fails Unread.several_weights
}

test "a piece that's too heavy is told so, before it's told to drop its count" {
  expect parse("Rump 2 x 600kg", is_piece: true) fails Unread.bad_weight
}
