import ../lines { Unread, parse }
import ../weight
import ./helpers { Kilos, LooseNumber, PackSize, Pick, explained, weight_read }

// None of these says what N is.
const unexplained: List<Text> = [
  "N", "N packs of", "packs x N", "packs xN", "N x bags", "(N)", "Npk", "N-pack", "qty:N", "*N",
  "N each", "N per tray", "N.250", "N,5", "N off", "N½", "½", "N@8.50", "£8.50*N", "N#7", "N*8oz",
]

test "a count that's multiplied, a lot, a date, a marked price or a size leaves no doubt" {
  (line, grams) = each(
    ("4 rump steaks 0.850kg", 850),
    ("Rump steak lot 7 850g", 850),
    ("Skirt 620g 9 Jan 2027", 620),
    ("Skirt 620g 08/01/2027", 620),
    ("Skirt 620g @ 8", 620),
    ("Mince 5% 500g", 500),
    ("8oz sirloin 227g", 227),
    ("Mince 500g x 8 #4471", 4000),
    ("Mince 8 x 1kg", 8000),
    ("Rump 7.00kg 11.80 82.60", 7000),
    ("Rump 7 11.80", 11_800),
  )
  expect parse(line).weight == grams
}

test "grams or whole kilograms are read just when every other number says what it is" (
  grams: PackSize,
  kilos: Kilos,
  number: LooseNumber,
  picks: (Pick, Pick, Pick, Pick),
) {
  (size, whole) = each(
    ("{grams}g", grams),
    ("{grams} grams x 2", grams * 2),
    ("{kilos} KG", kilos * 1000),
    ("3 x {kilos}kg", kilos * 3000),
  )
  gap = each(" ", "\t")
  var cells: List<Text> = ["Mince", explained[picks.0 % explained.size]]
  cells.insert(picks.1 % 3, size)
  expect weight_read(cells.join(gap)) == whole

  loose = unexplained[picks.2 % unexplained.size].replace("N", "{number}")
  cells.insert(picks.3 % 4, loose)
  expect weight_read(cells.join(gap)) is none

  // She's told to give the weight with decimals, and then it's read, unless an x says it's a
  // pack's.
  rewritten = "{loose} Mince {weight.kg(whole)}"
  if loose.ends_with(" x bags") {
    expect parse(rewritten) fails Unread.packs_or_all
  } else {
    expect weight_read(rewritten) == whole
  }
}

test "every kind of number is told from a loose one, on either side of the weight" {
  other = each(explained)
  for line in ["Mince 500g {other}", "{other} Mince 500g", "Mince {other} 500g"] {
    expect weight_read(line) == 500
    for form in unexplained {
      loose = form.replace("N", "4")
      expect weight_read("{line} {loose}") is none and weight_read("{loose} {line}") is none
    }
  }
}

test "a count isn't taken for part of a date, a price or a lot" {
  line = each(
    "Burgers 150g\t16\tJan 2027",
    "Burgers 150g\t9 Jan\t30",
    "Burgers 150g 9 Jan 16",
    "Burgers 150g 16 Jan 9",
    "Burgers 150g 1/2",
    "Burgers 150g 16 € 0.80 each",
    "Burgers 150g £12,16.00",
    "Burgers lot 150g 16",
    "Burgers lot A 150g 16",
    "Burgers 150g lot A\t16",
    "Burgers 150g batch 2.400",
    "Burgers 2\t16",
  )
  expect parse(line) fails Unread.size_or_weight
}

test "a lot number can have a cell of its own" {
  expect parse("Rump\t{each("lot\t7", "tag UK\t123456", "lot A\t#7")}\t6kg").weight == 6000
}

test "a lot or a count can stand beside a date, and a price can be in thousands" {
  expect parse(each("Side lot 7 Jan 9 150kg", "Side 150kg £1,250.00")).weight == 150_000
  expect parse(each("Mince 500g x 8 Jan 9", "9 Jan 8 x 500g mince")).weight == 4000
}
