import ./lines/fixtures {
  Kilos, LooseNumber, PackSize, Pence, Pick, Printable, explained, weight_read,
}

test "the weight is found wherever it's written" {
  expect parse(
    each(
      "Rump 6.42kg",
      "6.42 kg Rump",
      "Rump\t6.42",
      "Rump,6.42",
      "Rump; 6,42 KG",
      "Rump - 6420 g",
      "Rump......6.42 kg.",
      "\"Rump\",\"6.42\"",
      "Rump: (6.420)",
      "Rump\u{a0}6.42\u{a0}kg",
    )
  ) == Line { label: "Rump", weight: 6420 }
}

test "prices, dates, counts and lot numbers aren't weights" {
  expect parse("Rump 6.42 kg @ 12.50 £80.25") == Line { label: "Rump", weight: 6420 }
  expect parse("Rump $ 80.25 6.42").weight == 6420
  expect parse(each("Rump 12,50€ 6,42", "Rump 12,50 € 6,42 kg")).weight == 6420
  expect parse("Rump 12,50 € 6,42") fails Unread.several_weights
  expect parse("Rump 12.50/kg 6.42").weight == 6420
  expect parse("08.01.2027 Rump lot 4471 6.42").weight == 6420
  expect parse("8oz sirloin x6 1.4kg") == Line { label: "8oz sirloin x6", weight: 1400 }
}

test "packs are multiplied out" {
  expect parse(each("Mince 4 x 500g", "Mince 4x500g", "Mince 4×500 g"))
    == Line { label: "Mince 4 x 500g", weight: 2000 }
}

test "a count after a pack size in grams is multiplied out too" {
  expect parse(each("Mince 500g x 8", "Mince 500gx8", "Mince 500 g × 8"))
    == Line { label: "Mince 500g x 8", weight: 4000 }
  expect parse("Mince 500g X8") == Line { label: "Mince 500g X8", weight: 4000 }
  expect parse("Mince 500g x 8 #4471") == Line { label: "Mince 500g x 8 #4471", weight: 4000 }
  expect parse(each("Mince 500g x 0", "Mince 501g x 999")) fails Unread.bad_weight
}

test "a count that could mean two things is refused" {
  expect parse(each("Rump steak 2.140 x 8", "Rump 13.2kg x 2")) fails Unread.each_or_all
  expect parse("Mince 2 x 500g x 8") fails Unread.two_counts
  expect parse(
    each("Mince 100g x 4471", "Mince 4471 x 100g", "Mince 500g x 1/2")
  ) fails Unread.unclear_count
}

test "kilograms still take a count before them, or a price after them" {
  expect parse("Rump steak 4x 1.2kg").weight == 4800
  expect parse("Rump steak 8 x 2.140kg").weight == 17_120
  expect parse(each("Rump 6.42kg x 11.80", "Rump 6.42 x11.80", "Rump 4471 x 6.42kg")).weight == 6420
}

test "a marked price or a size after an x isn't a count" {
  after = each("£12", "12 €", "12/kg", "12 / kg", "12 per kg", "12/lb", "8oz")
  expect parse("Skirt {each("620g", "0.62kg")} x {after}").weight == 620
}

test "a pack size isn't taken for the weight in the next cell" {
  expect parse(each("Burgers 150g 2.400", "Burgers 150g\t2.400")) fails Unread.size_or_weight
}

test "a whole number needs a unit, unless it's a spreadsheet's last cell" {
  expect parse("Mince\t5") == Line { label: "Mince", weight: 5000 }
  expect parse("Mince{each("\t", ",", ";")}99") == Line { label: "Mince", weight: 99_000 }
  expect parse(each("Week 2", "Mince\t450", "Docket 20417")) fails Unread.no_weight
}

test "a doubtful line is refused with its reason" {
  expect parse(each("Rump 3.5 lb", "Rump 14 lbs 80.25")) fails Unread.no_weight
  expect parse(each("Rump 6.42 12.50", "Mince 500g packs 4kg")) fails Unread.several_weights
  expect parse(each("Rump 0kg", "Rump 6420 kg", "Rump 6.4205")) fails Unread.bad_weight
  expect parse("6.42 kg") fails Unread.no_name
  expect parse("Rump returned -6.42 kg") fails Unread.credit
  expect parse("TOTAL: 94.02 kg") fails Unread.total
}

test "any weight is read back from a line" (grams: Weight) {
  line = each("Rump #2 {weight.kg(grams)}", "Rump #2\t{weight.kilos(grams)}", "{grams}g Rump #2")
  expect parse(line) == Line { label: "Rump #2", weight: grams }
}

type PackCount = Int where 0 <= it <= 1200

test "packs weigh their size times their count, whichever is written first" (
  grams: PackSize,
  count: PackCount,
) {
  size = "{grams}{each("g", " g", " GRAMS")}"
  times = each(" x ", "x", " X", "x ", "×")
  packs = each("{count}{times}{size}", "{size}{times}{count}")
  line = each("Mince {packs}", "{packs} ox cheek #4471", "Mince\t{packs} per tray\t£8.50")

  // Four digits could be a lot number, so that line is refused, as one of over 500 kg is.
  expect weight_read(line) == if count < 1000 { Weight.of(grams * count) } else { none }
}

test "a doubtful count never gives a weight" (grams: PackSize, count: PackCount) {
  times = each(" x ", "x", " X", "x ", "×")
  size = each(weight.kilos(grams), weight.kg(grams), "{weight.kilos(grams)}kg", "2{times}{grams}g")
  expect weight_read("Rump steak {size}{times}{count}{each("", " #4471")}") is none
}

test "any text is read or refused, without a panic" (text: Text) {
  line = parse(each(text, "{text} 2kg")) catch _ { return }
  expect not line.label.is_empty()
}

test "a price isn't taken in place of a weight that touches something" {
  expect weight_read(each("Rump 6.42kg@11.80 75.76", "Rump-6.42kg 11.80")) is none
}

test "whatever mark touches a weight with a unit, the line gives that weight or none" (
  grams: Weight,
  price: Weight,
  byte: Printable,
) {
  // These would be part of the number.
  if byte is '0'..='9' | '.' | ',' { return }

  mark = each("{Char(byte)}", "–", "≈", "\u{202f}")
  size = each(weight.kg(grams), "{weight.kilos(grams)}\u{2009}KG", "{grams}g")
  line = each("Rump{mark}{size}", "Rump {mark}{size}", "Rump {mark} {size}", "Rump {size}*{mark}")
  expect (weight_read("{line} {weight.kilos(price)}") else grams) == grams
}

test "a lot number isn't taken for a count of packs" {
  lot = each("lot 12", "batch no. 12", "# 12", "tag UK 12", "lot A 4")
  expect parse("Mince {lot} x {each("500g", "1.2kg")}") fails Unread.unclear_count
  expect parse(each("Mince {lot} 4 x 500g", "Mince lot A 500g x 4")).weight == 2000
}

test "a pack size isn't taken for the whole weight" {
  line = each(
    "Mince 4 packs of 500g",
    "Mince 500g packs x 4",
    "Mince x8 500g",
    "8 x Mince 500g",
    "Mince 500g x 8 x 2",
    "Mince 1kg bags 8.000",
    "Mince 1kg bags x 8",
    "Rump 1 250 g",
    "Rump 6,42kg,11.80",
    "Burgers 150g\t16",
    "4 rump steaks 850g",
    "Rump 7kg 11.80",
  )
  expect parse(line) fails Unread.size_or_weight
  expect Unread.size_or_weight.reason.contains("whole weight in kg with decimals, as in 0.850kg")
}

test "gr is grams, and ounces aren't kilograms" {
  expect weight_read(each("Skirt 620gr 8.50", "Skirt 8.5 ounces")) is none
  expect parse(each("Skirt 620gr", "Skirt 620 gr @ 8.50")) == Line { label: "Skirt", weight: 620 }
}

test "a line weighs the same however its unit is spelled" (grams: PackSize, other: Weight) {
  (usual, spelled) = each(
    ("g", "gr"),
    ("g", "GR"),
    ("g", "gm"),
    ("g", "grams"),
    ("oz", "ounce"),
    ("oz", "Ounces"),
    ("lb", "pounds"),
  )
  form = each(
    "Skirt N_U",
    "Skirt D_U",
    "Skirt N_U D",
    "Skirt-N_U D",
    "Skirt N_U @ D",
    "Skirt 4xN_U",
    "Skirt N_Ux4",
    "N_U sirloin 227g",
    "Sirloin 227g x N_U",
    "Skirt 620g D per U",
  )
  line = form.replace("N", "{grams}").replace("D", weight.kilos(other)).replace("_", each("", " "))
  expect weight_read(line.replace("U", spelled)) == weight_read(line.replace("U", usual))
}

test "pounds are left out, however they're written" {
  expect parse(
    "Rump 14{each("", " ")}{each("lb", "LBS", "oz", "pound", "pounds")} 80.25"
  ) fails Unread.no_weight
}

test "a price isn't the weight beside pounds, or a number that ends in something unknown" {
  line = each(
    "Skirt 620grs 8.50",
    "Rump 6.42k 11.80",
    "Rump 14lb2oz 75.76",
    "Rump 14½lb 75.76",
    "Rump 14 1/2lb 75.76",
    "Rump 6½kg 75.76",
    "Rump 6.42* 75.76",
    "Rump steak 28day 2.140",
  )
  expect weight_read(line) is none
}

test "a weight needs no unit beside a lot, a date or a size, and with one it needs nothing" {
  rest = each("28day 2.140kg", "4471 2.140", "lot 12A 2.140", "25mm 9th Jan 2.140")
  expect parse("Rump steak {rest}").weight == 2140
  expect parse("Skirt 620 grs 8.50").weight == 8500
}

type Letter = u8 where 97 <= it <= 122

test "whatever is stuck to the end of a weight, the price isn't read in its place" (
  grams: Weight,
  pence: Pence,
  letters: (Letter, Letter),
  byte: Printable,
) {
  word = "{Char(letters.0)}{Char(letters.1)}"

  // The page knows these, as part of a number, a size, a price, a count or a gap between words.
  if word is "mm" | "cm" or word.starts_with("x") or "0123456789.,%$xX \"()=:;|".has(byte) {
    return
  }

  ending = each(word, "k{word}", word.upper_ascii(), "{Char(byte)}", "†", "кг", "*11.80", "k@11")
  figure = each(weight.kilos(grams), "{grams / 1000 + 1}", "{grams / 1000 + 1}½")
  price = "{pence / 100}.{(pence % 100).zero_pad(2)}"
  line = each("Rump {figure}{ending} {price}", "{price}\tRump\t{figure}{ending}")
  read = parse(line) catch _ { return }
  expect read.label.contains(price)
}

test "a number with no unit is never the weight beside pounds or ounces" (
  pounds: Kilos,
  grams: Weight,
) {
  figure = each("N", "N.5", "N½", "N ½", "N 1/2", "3/8", "xN", "~N").replace("N", "{pounds}")
  unit = each("lb", "LBS", "oz", "ozs", "pounds", "Ounce", "lb2oz", "lb2", "lb 2 oz", "lb*")
  imperial = "{figure}{each("", " ", "-")}{unit}"
  expect weight_read("Rump {imperial}{each(" {weight.kilos(grams)}", "\t{pounds}")}") is none
}

test "a number with no unit is the weight beside any number that's known" (grams: Weight) {
  // A line that mentions any other weight, even in a price, needs a unit on its own.
  metric = explained.filter(it => not ["oz", "OZ", "lb", "100g"].any(unit => it.contains(unit)))
  other = each(
    metric + [
      "lot 12A", "#7b", "9th Jan", "9jan", "steaks x6", "6 x6", "6 each", "6 per tray", "6packs",
      "6-pack", "25mm", "20-25mm", "1½inch", "2-inch", "5%fat", "£5.35/lb", "5.35 /lb", "£8.50ea",
      "A12", "44-71", "12/345", "4471+4472",
    ]
  )
  kilos = weight.kilos(grams)
  expect parse(each("Rump\t{other}\t{kilos}", "Rump\t{kilos}\t{other}"), is_piece: true).weight
    == grams
}

test "a line with two things wrong gets one reason" {
  is_piece = each(true, false)
  expect parse(each("Total credit 6.42kg", "Net weight -16.42kg"), is_piece) fails Unread.total
  expect parse(each("Net weight CR 16.42kg", "Rump 14lb -£75.76"), is_piece) fails Unread.credit
  expect parse("Rump 6.42* 11.80 75.76", is_piece) fails Unread.several_weights
  expect parse("Rump 14lb 6.42 11.80", is_piece) fails Unread.no_weight
  expect parse("Rump 14lb2oz 6.42 11.80", is_piece) fails Unread.several_weights
}

test "a piece that's too heavy is told so, before it's told to drop its count" {
  expect parse("Rump 2 x 600kg", is_piece: true) fails Unread.bad_weight
}

test "the number with a unit is the weight, even if it's a tare or a grade" {
  expect parse("Rump 6.42 tare 0.2kg", is_piece: true)
    == Line { label: "Rump 6.42 tare", weight: 200 }
  expect parse("Fillet 1.8kg up 2.100").weight == 1800
}

test "inch is a known ending, but in and pk aren't" {
  expect parse(each("Mince 6pk 2.400", "Rump steak 2in 2.140")) fails Unread.unclear_weight
  expect parse("Rump steak 2inch 2.140").weight == 2140
}
