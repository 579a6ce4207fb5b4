import ../lines { Line, Unread, parse }
import ../weight { Weight }
import ./helpers { Kilos, PackSize, Pence, Printable, explained, weight_read }

type Letter = u8 where 97 <= it <= 122

// Which number is the weight

test "the weight is found wherever it's written" {
  expect parse(
    each(
      "Rump 6.42kg",
      "6.42 kg Rump",
      "Rump\t6.42",
      "Rump,6.42",
      "Rump; 6,42 KG",
      "Rump - 6420 g",
      "Rump......6.42 kg.",
      "\"Rump\",\"6.42\"",
      "Rump: (6.420)",
      "Rump\u{a0}6.42\u{a0}kg",
    )
  ) == Line { label: "Rump", weight: 6420 }
}

test "prices, dates, counts and lot numbers aren't weights" {
  expect parse("Rump 6.42 kg @ 12.50 £80.25") == Line { label: "Rump", weight: 6420 }
  expect parse("Rump $ 80.25 6.42").weight == 6420
  expect parse(each("Rump 12,50€ 6,42", "Rump 12,50 € 6,42 kg")).weight == 6420
  expect parse("Rump 12,50 € 6,42") fails Unread.several_weights
  expect parse("Rump 12.50/kg 6.42").weight == 6420
  expect parse("08.01.2027 Rump lot 4471 6.42").weight == 6420
  expect parse("8oz sirloin x6 1.4kg") == Line { label: "8oz sirloin x6", weight: 1400 }
}

test "the number with a unit is the weight, even if it's a tare or a grade" {
  expect parse("Rump 6.42 tare 0.2kg", is_piece: true)
    == Line { label: "Rump 6.42 tare", weight: 200 }
  expect parse("Fillet 1.8kg up 2.100").weight == 1800
}

test "a whole number needs a unit, unless it's a spreadsheet's last cell" {
  expect parse("Mince\t5") == Line { label: "Mince", weight: 5000 }
  expect parse("Mince{each("\t", ",", ";")}99") == Line { label: "Mince", weight: 99_000 }
  expect parse(each("Week 2", "Mince\t450", "Docket 20417")) fails Unread.no_weight
}

test "a weight needs no unit beside a lot, a date or a size, and with one it needs nothing" {
  rest = each("28day 2.140kg", "4471 2.140", "lot 12A 2.140", "25mm 9th Jan 2.140")
  expect parse("Rump steak {rest}").weight == 2140
  expect parse("Skirt 620 grs 8.50").weight == 8500
}

test "a number with no unit is the weight beside any number that's known" (grams: Weight) {
  // A line that mentions any other weight, even in a price, needs a unit on its own.
  metric = explained.filter(it => not ["oz", "OZ", "lb", "100g"].any(unit => it.contains(unit)))
  other = each(
    metric + [
      "lot 12A", "#7b", "9th Jan", "9jan", "steaks x6", "6 x6", "6 each", "6 per tray", "6packs",
      "6-pack", "25mm", "20-25mm", "1½inch", "2-inch", "5%fat", "£5.35/lb", "5.35 /lb", "£8.50ea",
      "A12", "44-71", "12/345", "4471+4472",
    ]
  )
  kilos = weight.kilos(grams)
  expect parse(each("Rump\t{other}\t{kilos}", "Rump\t{kilos}\t{other}"), is_piece: true).weight
    == grams
}

// Units and pounds

test "gr is grams, and ounces aren't kilograms" {
  expect weight_read(each("Skirt 620gr 8.50", "Skirt 8.5 ounces")) is none
  expect parse(each("Skirt 620gr", "Skirt 620 gr @ 8.50")) == Line { label: "Skirt", weight: 620 }
}

test "a line weighs the same however its unit is spelled" (grams: PackSize, other: Weight) {
  (usual, spelled) = each(
    ("g", "gr"),
    ("g", "GR"),
    ("g", "gm"),
    ("g", "grams"),
    ("oz", "ounce"),
    ("oz", "Ounces"),
    ("lb", "pounds"),
  )
  form = each(
    "Skirt N_U",
    "Skirt D_U",
    "Skirt N_U D",
    "Skirt-N_U D",
    "Skirt N_U @ D",
    "Skirt 4xN_U",
    "Skirt N_Ux4",
    "N_U sirloin 227g",
    "Sirloin 227g x N_U",
    "Skirt 620g D per U",
  )
  line = form.replace("N", "{grams}").replace("D", weight.kilos(other)).replace("_", each("", " "))
  expect weight_read(line.replace("U", spelled)) == weight_read(line.replace("U", usual))
}

test "pounds are left out, however they're written" {
  expect parse(
    "Rump 14{each("", " ")}{each("lb", "LBS", "oz", "pound", "pounds")} 80.25"
  ) fails Unread.no_weight
}

test "a number with no unit is never the weight beside pounds or ounces" (
  pounds: Kilos,
  grams: Weight,
) {
  figure = each("N", "N.5", "N½", "N ½", "N 1/2", "3/8", "xN", "~N").replace("N", "{pounds}")
  unit = each("lb", "LBS", "oz", "ozs", "pounds", "Ounce", "lb2oz", "lb2", "lb 2 oz", "lb*")
  imperial = "{figure}{each("", " ", "-")}{unit}"
  expect weight_read("Rump {imperial}{each(" {weight.kilos(grams)}", "\t{pounds}")}") is none
}

// Marks and endings that touch a number

test "a price isn't taken in place of a weight that touches something" {
  expect weight_read(each("Rump 6.42kg@11.80 75.76", "Rump-6.42kg 11.80")) is none
}

test "whatever mark touches a weight with a unit, the line gives that weight or none" (
  grams: Weight,
  price: Weight,
  byte: Printable,
) {
  // These would be part of the number.
  if byte is '0'..='9' | '.' | ',' { return }

  mark = each("{Char(byte)}", "–", "≈", "\u{202f}")
  size = each(weight.kg(grams), "{weight.kilos(grams)}\u{2009}KG", "{grams}g")
  line = each("Rump{mark}{size}", "Rump {mark}{size}", "Rump {mark} {size}", "Rump {size}*{mark}")
  expect (weight_read("{line} {weight.kilos(price)}") else grams) == grams
}

test "a price isn't the weight beside pounds, or a number that ends in something unknown" {
  line = each(
    "Skirt 620grs 8.50",
    "Rump 6.42k 11.80",
    "Rump 14lb2oz 75.76",
    "Rump 14½lb 75.76",
    "Rump 14 1/2lb 75.76",
    "Rump 6½kg 75.76",
    "Rump 6.42* 75.76",
    "Rump steak 28day 2.140",
  )
  expect weight_read(line) is none
}

test "inch is a known ending, but in and pk aren't" {
  expect parse(each("Mince 6pk 2.400", "Rump steak 2in 2.140")) fails Unread.unclear_weight
  expect parse("Rump steak 2inch 2.140").weight == 2140
}

test "whatever is stuck to the end of a weight, the price isn't read in its place" (
  grams: Weight,
  pence: Pence,
  pair: (Letter, Letter),
  byte: Printable,
) {
  word = "{Char(pair.0)}{Char(pair.1)}"

  // The page knows these, as part of a number, a size, a price, a count or a gap between words.
  if word is "mm" | "cm" or word.starts_with("x") or "0123456789.,%$xX \"()=:;|".has(byte) {
    return
  }

  ending = each(word, "k{word}", word.upper_ascii(), "{Char(byte)}", "†", "кг", "*11.80", "k@11")
  figure = each(weight.kilos(grams), "{grams / 1000 + 1}", "{grams / 1000 + 1}½")
  price = "{pence / 100}.{(pence % 100).zero_pad(2)}"
  line = each("Rump {figure}{ending} {price}", "{price}\tRump\t{figure}{ending}")
  read = parse(line) catch _ { return }
  expect read.label.contains(price)
}
