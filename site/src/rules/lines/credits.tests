import ../lines { Line, Unread, parse }
import ../weight { Weight }
import ./helpers { LooseNumber, Pence, Pick, weight_read }

const minus_signs: List<Text> = ["-", "−", "–", "—"]

// The ways to write a price of N.
const price_forms: List<Text> = [
  "N", "£N", "£ N", "$N", "€N", "€ N", "N€", "N €", "N £", "@N", "@ N", "@ £N", "@ £ N", "N/kg",
  "N / kg", "N per kg", "£N/kg", "£N per kg", "N/lb", "N each", "£N each", "£N per 100g",
  "£N per tray", "GBPN", "GBP N", "N GBP", "Nea", "N ea",
]

test "a weight with any kind of minus sign is a credit" {
  expect parse("Rump {each(minus_signs)}{each("6.42", "6.42 kg", "850g")}") fails Unread.credit
}

test "a credit isn't added as meat, even with no minus sign on its weight" {
  expect parse(
    each("Credit rump 6.42kg", "Rump 6.42kg -£75.76", "Rump -1 x 6.42kg")
  ) fails Unread.credit
}

test "a line that's read is left out once it's marked as a credit" (grams: Weight, amount: Weight) {
  line = "Accredited rump - lot 44-71 - {each(weight.kg(grams), weight.kilos(grams), "{grams}g")}"
  expect weight_read(line) == grams

  marking = each("CREDIT:", "credited", "(returned)", "Returns", "refund", "CR", "-£N", "€−N", "-1")
  sign = marking.replace("N", weight.kilos(amount))
  expect parse(each("{sign} {line}", "{line}\t{sign}")) fails Unread.credit
}

test "CR or a minus sign on either end of a price makes a credit" {
  price = each("75.76CR", "£75.76CR", "@ -11.80", "-£11.80/kg", "75.76-")
  expect parse(each("Rump 6.42kg {price}", "Rump 6.42- 11.80 75.76-")) fails Unread.credit
}

test "a line is a credit once either end of its price is marked, however the price is written" (
  pence: Pence,
  pick: Pick,
) {
  figure = "{pence / 100}{each(".", ",")}{(pence % 100).zero_pad(2)}"
  form = each(price_forms)
  layouts = ["Rump 6.42kg P", "P\tRump\t6.42kg", "Rump lot 44-71 - P - 6.42 kg 09-Jan-27"]
  line = layouts[pence % 3]
  expect weight_read(line.replace("P", form.replace("N", figure))) == 6420

  mark = each(minus_signs[pick % minus_signs.size], ["CR", "cr", "Cr"][pick % 3])
  for marked in [
    "{mark}{form}",
    "{form}{mark}",
    form.replace("N", "{mark}N"),
    form.replace("N", "N{mark}"),
  ] {
    // With letters straight after it, CR is just part of a word.
    if ["crea", "crgbp"].any(word => marked.lower_ascii().contains(word)) { continue }
    expect parse(line.replace("P", marked.replace("N", figure))) fails Unread.credit
  }
}

test "a line is a credit once either end of its weight, or of a round price, is marked" (
  grams: Weight,
  pounds: LooseNumber,
) {
  mark = each(minus_signs + ["CR"])
  (line, figure) = each(
    ("Rump F £75.76", weight.kg(grams)),
    ("Rump F", weight.kilos(grams)),
    ("F rump", "{grams}g"),
    ("Rump {weight.kg(grams)} F", "{pounds}"),
    ("Rump {weight.kg(grams)} F", "{pounds}p/kg"),
    ("Rump @ F {weight.kg(grams)}", "{pounds}"),
    ("Rump {weight.kg(grams)} F", "£1,{pounds.zero_pad(3)}.00"),
  )
  expect weight_read(line.replace("F", figure)) == grams
  expect parse(line.replace("F", each("{mark}{figure}", "{figure}{mark}"))) fails Unread.credit
}

test "a dash with spaces on both sides, or inside a lot, isn't a minus sign" {
  expect parse(each("Rump - 6.42kg - 75.76", "Rump lot 44-71 6.42kg")).weight == 6420
}

test "no other dash or CR makes a credit" (grams: Weight) {
  other = each(
    "- 75.76",
    "@ - 11.80",
    "£ - 75.76",
    "lot 44-71",
    "lot 7-",
    "4471-",
    "batch 2.1-7",
    "#12G-3",
    "lot 12CR",
    "tag UK 12-",
    "2027-01-08",
    "09-Jan-27",
    "8.1-27",
    "Jan 9-",
    "T-bone",
    "tri-tip@8.50",
    "4-pack",
    "8-oz",
    "1.25-inch",
    "2.5-3cm",
    "200-250g",
    "PO-12",
    "-1.5°C",
    "4crates",
    "---",
  )
  size = weight.kg(grams)
  expect weight_read(each("Rump {other} {size}", "Rump {size} {other}")) == grams
  expect weight_read("12- Rump {size}") == grams
}

test "brackets don't make a credit" {
  expect parse("Rump (6.42kg) (£75.76)", is_piece: true) == Line { label: "Rump", weight: 6420 }
}
