import ../lines { Line, Unread, parse }
import ../weight { Weight }
import ./helpers { weight_read }

type WeighingWord = net | gross | tare | weight

test "a total is left out, however it's written" {
  expect parse("{each("Subtotal", "Sub-total", "Beef totals")} 94.02 kg") fails Unread.total
}

test "a net, gross or tare weight isn't a piece" {
  expect parse(each("Net weight 16.42kg", "Tare 1.5kg", "Gross 17.92kg")) fails Unread.total
  expect parse("Rump net weight 6.42kg") == Line { label: "Rump net weight", weight: 6420 }
}

test "a line that only says how something was weighed is a total, until it names something" (
  first: WeighingWord,
  second: WeighingWord?,
  grams: Weight,
) {
  joined = "{first.name}{second.map(word => "{each(" ", "-", "/")}{word.name}") else ""}"
  heading = each(joined, joined.upper_ascii())
  kilos = weight.kilos(grams)
  line = each(
    "{heading}: {kilos} kg",
    "{kilos}KG {heading}",
    "{heading} (kg)\t{kilos}",
    "{heading} {grams}g £5.90 per kg",
    "{heading} 1 x {kilos}kg @ 5.90",
  )
  expect parse(line, is_piece: each(true, false)) fails Unread.total
  expect weight_read("{each("Rump", "Côte", "netted", "Rump#7")} {line}") == grams
}
