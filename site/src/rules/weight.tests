test "a weight is read in kilograms unless it says grams" {
  expect parse("6.42") == 6420
  expect parse(" 6,42 KG ") == 6420
  expect parse("7") == 7000
  expect parse(".5") == 500
  expect parse("0") == 0
  expect parse("850g") == 850
  expect parse("1,250 g") == 1250
  expect parse("1,250 kg") == 1250
  expect parse("500") == 500_000
}

test "anything that isn't a whole number of grams is refused" {
  expect parse(each("", " ", "kg", ".", "-1", "1.2345", "1.2.3", "2.5 g", "3 lb", "1e3")) is none
  expect parse(each("500.001", "4471", "99999999999999999999999", "½")) is none
}

test "a weight reads back as it was written" (grams: Grams) {
  expect parse(kilos(grams)) == grams
  expect parse(kg(grams)) == grams
}

test "a small negative figure keeps its sign" {
  expect kilos(-45) == "−0.045"
  expect kg(12_050) == "12.050 kg"
  expect percent(-45, 1000) == "−4.5%"
}

test "a percentage is rounded to the nearest tenth" {
  expect percent(1, 3) == "33.3%"
  expect percent(2, 3) == "66.7%"
  expect percent(0, 3) == "0.0%"
}
