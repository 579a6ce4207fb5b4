import ./fixtures { rump, small_week, steak }
import ./weight

test "a paste adds its readable lines after those that are there" {
  var week = small_week()
  week.match_tray(steak, rump)
  reading = scan(:sheet, "Saturday\r\n\r\nrump cap 1.2kg\r\nSpecial 300g\r\n", week.yields)
  expect reading.skipped == [Skipped { text: "Saturday", why: :no_weight }]

  add(edit week, :sheet, reading.entries)
  expect week.trays.values()[3..].map(tray => tray.cut else "?") == ["Picanha", "?"]
  expect week.trays[steak].only_source() == rump
}

test "the same word is a primal on a docket and a cut on a sheet" {
  yields = small_week().yields
  expect scan(:docket, "sirloin 5kg", yields).entries[0].row == "Striploin"
  expect scan(:sheet, "sirloin 5kg", yields).entries[0].row == "Sirloin steak"
}

test "a repeat has the same label and weight, on the same paper" {
  expect is_repeat(small_week(), :docket, Line { label: "Rump", weight: 6000 })
  expect not is_repeat(small_week(), :docket, Line { label: "Rump", weight: 6001 })
  expect not is_repeat(small_week(), :sheet, Line { label: "Rump", weight: 6000 })
  expect is_repeat(small_week(), :sheet, Line { label: "Mince", weight: 2000 })
  expect not is_repeat(small_week(), :sheet, Line { label: "Mince", weight: 3500 })
}

type EachWeight = Int where 1 <= it <= 200_000
type Count = Int where 1 <= it <= 12

fn weights_on(paper: Paper, line: Str) -> List<Int> {
  scan(paper, line, small_week().yields).entries.map(entry => Int(entry.line.weight))
}

test "a piece weighs what's written on its line, however many a tray would hold" (
  grams: EachWeight,
  count: Count,
) {
  form = each("N x G g", "NxGg", "G g × N", "Gg XN", "N x K kg", "N×K")
  packs = form.replace("N", "{count}").replace("G", "{grams}").replace("K", weight.kilos(grams))
  line = each("Rump {packs}", "{packs}\trump #7")

  expect weights_on(:sheet, line) == if grams * count <= 500_000 { [grams * count] } else { [] }
  expect weights_on(:docket, line) == if count == 1 { [grams] } else { [] }
  for skipped in scan(:docket, line, small_week().yields).skipped {
    expect skipped.why.reason.contains("a line for each piece")
  }
}

test "a docket's reason doesn't ask for a count that would be refused in turn" {
  line = each("Rump 6.42kg x 2", "Fillet 2 x 900g x 2", "Fillet 900g x 2 11.80")
  expect scan(:docket, line, small_week().yields).skipped[0].why.reason
    .contains("a line for each piece")
}

test "a count that isn't multiplied leaves one piece" {
  expect weights_on(:docket, "2 x Rump 13.2kg") == [13_200]
  expect weights_on(:docket, "Rump 7.00kg 11.80 82.60") == [7000]
}

test "packs that are sized in kilograms aren't added as one pack" {
  line = each(
    "Mince 4 packs 0.5kg each",
    "Mince 4 packs of 0.5kg",
    "4 x Mince 0.5kg",
    "Mince 4 bags x 2.5kg",
    "Mince 2 x 4 x 0.5kg",
    "Mince 0.5kg bags x 8",
  )
  expect weights_on(:sheet, line).is_empty()
  expect scan(:sheet, line, small_week().yields).skipped[0].why == :packs_or_all
}

test "the reason's two examples are added, and weigh the same" {
  example = each("Mince 4 x 0.5kg", "Mince 2.000kg")
  expect Unread.packs_or_all.reason.contains(example) and weights_on(:sheet, example) == [2000]
}

test "kilograms are still read if they're multiplied, or nothing says that they're a pack's" {
  expect weights_on(:sheet, each("Mince 4 x 0.5kg", "Mince 4 packs 2.000kg")) == [2000]
  expect weights_on(:sheet, each("Mince 0.5kg each", "Mince 4 packs 0.5kg")) == [500]
  expect weights_on(:sheet, "8oz sirloin x6 1.4kg") == [1400]
}

type PackGrams = Int where 1 <= it <= 40_000

// Each of these says that there are N packs of K.
const counted_packs: List<Text> = [
  "N x Mince K", "Nx Mince K", "N × Mince K", "Mince N packs of K", "Mince N-pack OF K",
  "Mince N bags x K", "Mince N bags × K", "Mince N x 3 x K", "Mince N K pack", "Mince K Packs (N)",
  "Mince K bags xN", "Mince\tN\tK bag", "Mince lot 7 N tubs of K", "Mince 9 Jan, N tubs of K",
]

test "the size of a pack is never added as the weight of several" (grams: PackGrams, count: Count) {
  kilos = weight.kilos(grams)
  size = each("{kilos}kg", "{kilos} KG", "{kilos.replace(".", ",")} kilos", kilos)
  form = each(counted_packs + ["Mince N packs K each", "Mince N tubs, K (each)"])
  line = form.replace("K", size).replace("N", "{count}")
  expect weights_on(:sheet, line).is_empty()
}

test "a pack's words don't hold back a line with no count to miss, or a piece" (grams: PackGrams) {
  size = "{weight.kilos(grams)}kg"
  other = each("", "lot 7", "4471", "9 Jan 2027", "£8.50", "11.80", "11,80", "5%", "8oz")
  form = each("Mince {other} pack of K", "Mince K each {other}", "{other} Mince K bags")
  expect weights_on(:sheet, form.replace("K", size)) == [grams]
  expect weights_on(:sheet, form.replace("K", "4 x {size}")) == [grams * 4]
  expect weights_on(:docket, "2 x Rump {other} {size} each") == [grams]
}

test "per pack isn't among the words that hold a line back" {
  expect weights_on(:sheet, "Mince 4 packs 0.5kg per pack") == [500]
}

test "a docket's line that isn't meat can be a piece, whose primal is left to choose" {
  docket = "Net wt 16.42kg\nDelivery charge 5.00\nRump (6.42kg) (£75.76)\nRump 6.42 tare 0.2kg"
  entries = scan(:docket, docket, small_week().yields).entries
  expect entries.map(entry => "{entry.row else "?"} {entry.line.weight}")
    == ["? 16420", "? 5000", "Rump 6420", "Rump 200"]
}
