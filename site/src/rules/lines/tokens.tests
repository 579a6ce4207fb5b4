import ../lines { Line, parse }
import ../weight { Weight }
import ./helpers { weight_read }

type Dots = Int where 2 <= it <= 60

test "a number is put together with its unit or its sign, and parted from an x" {
  line = split("Rump, 6.42 kg\t@ 11.80; 4x500g")
  expect line.words == ["Rump", "6.42", "kg", "@", "11.80", "4", "x", "500g"]
  expect line.tokens == ["Rump", "6.42kg", "@11.80", "4", "x", "500g"]
}

test "a comma is kept if it comes just before a letter or a digit, as is a break before a month" {
  (text, commas) = each(
    (", Mince, lot 7,\t8", "0 2"),
    ("7, #8, (9),; 10,. 11", ""),
    ("8 (Jan) 9 (Hereford)", "0"),
    ("6 kg, 500gx8", "0"),
  )
  expect split(text).commas.map(at => "{at}").join(" ") == commas
}

test "a comma between digits is a decimal point, even among commas that part cells" {
  expect parse("Burgers,16,150g").weight == 16_150
}

test "the last of a row of dots isn't a decimal point" {
  expect parse("Rump....6kg") == Line { label: "Rump", weight: 6000 }
}

test "a row of dots of any length is read as a space is" (grams: Weight, dots: Dots) {
  row = each(".".repeat(dots), "…".repeat(dots / 3) + ".".repeat(dots % 3))
  size = each("{grams / 1000}kg", "{grams} g", weight.kilos(grams))
  expect weight_read("Rump{each("", " ")}{row}{size}") == weight_read("Rump {size}")
}

test "the last of some spaced dots isn't a decimal point" {
  expect parse("Rump . . .6kg") == Line { label: "Rump", weight: 6000 }
  expect weight_read(each("Skirt .6kg", "Skirt stk. .6kg", "Skirt.... .6kg", "Skirt\t.\t.6kg"))
    == 600
}

test "spaced dots are read as a row of dots is" (grams: Weight, dots: Dots) {
  gap = each(" ", "  ", "\u{a0}")
  row = "{".{gap}".repeat(dots - 1)}.{each("", " ")}"
  size = each("{grams / 1000}kg", "{grams} g", weight.kilos(grams))

  // One dot that touches the name may end an abbreviation.
  name = each("Rump ", "Rump.{gap}")
  expect weight_read("{name}{row}{size}") == weight_read("Rump{".".repeat(dots)}{size}")
}
