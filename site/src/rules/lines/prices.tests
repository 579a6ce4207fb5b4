import ../lines { Line, parse }
import ../weight { Weight }
import ./helpers { PackSize, weight_read }

test "a marked price, or a bare one beside kilograms, leaves no doubt" {
  expect parse(each("Skirt 620g £8.50", "Skirt 620g @ 8.50"))
    == Line { label: "Skirt", weight: 620 }
  expect parse("8.50 $;Skirt;620g") == Line { label: "8.50$ Skirt", weight: 620 }
  expect parse(each("Mince 500g x 8 € 4.50", "Mince 500g x8 € 12")).weight == 4000
  expect parse("Rump 6.42kg 11.80 75.76").weight == 6420
}

test "beside a number with decimals, grams are the weight only if that number is marked" (
  grams: PackSize,
  other: Weight,
) {
  marking = each("N", "£N", "@ N", "@ £ N", "€ N", "N €", "N $", "N / kg", "N each", "N%")
  figure = marking.replace("N", weight.kilos(other).replace(".", each(".", ",")))
  (size, packs) = each(("{grams}g", 1), ("2 x {grams} g", 2), ("{grams}gx2", 2))
  line = each("Burgers {size} {figure}", "Burgers {size}\t#7\t{figure}", "{figure};Burgers;{size}")
  expect weight_read(line) == if marking == "N" { none } else { Weight.of(grams * packs) }
}

test "a price whose mark stands apart isn't the weight" {
  expect weight_read("Rump\t6.42\t€ 75.76") == 6420
  expect weight_read(each("Rump € 75.76", "Rump 11.80 / kg", "Rump 6.42 € 75.76")) is none
  expect weight_read("Rump 6.42 £11.80 per 1kg") is none
}

test "a marked price is never the weight, and doesn't hide one in another cell" (
  grams: Weight,
  amount: Weight,
) {
  marking = each("£N", "£ N", "@ N", "@ £ N", "€N", "€ N", "N €", "N $", "N / kg", "N per kg")
  price = marking.replace("N", weight.kilos(amount).replace(".", each(".", ",")))
  (bare, gap) = (weight.kilos(grams), each("\t", ";", " | "))

  expect weight_read("Rump {price}") is none
  expect weight_read("Rump {price} per 100g") is none
  expect weight_read("Rump{gap}{bare}{gap}{price}") == grams
  expect weight_read("Rump{gap}{price}{gap}{bare}") == grams
  expect (weight_read("Rump {bare} {price}") else grams) == grams
  expect (weight_read("Rump {bare} {price}".replace(" ", gap)) else grams) == grams
}
