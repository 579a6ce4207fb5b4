import ../fixtures { small_week }
import ../lines { Line, Unread, parse }
import ../pasting { Paper, scan }
import ../weight { Weight }
import ./helpers { PackSize, weight_read }

type PackCount = Int where 0 <= it <= 1200
type PackGrams = Int where 1 <= it <= 40_000
type EachWeight = Int where 1 <= it <= 200_000
type FewPacks = Int where 1 <= it <= 12

// Each of these says that there are N packs of K.
const counted_packs: List<Text> = [
  "N x Mince K", "Nx Mince K", "N × Mince K", "Mince N packs of K", "Mince N-pack OF K",
  "Mince N bags x K", "Mince N bags × K", "Mince N x 3 x K", "Mince N K pack", "Mince K Packs (N)",
  "Mince K bags xN", "Mince\tN\tK bag", "Mince lot 7 N tubs of K", "Mince 9 Jan, N tubs of K",
]

fn weights_on(paper: Paper, line: Str) -> List<Int> {
  scan(paper, line, small_week().yields).entries.map(entry => Int(entry.line.weight))
}

// A count that's multiplied

test "packs are multiplied out" {
  expect parse(each("Mince 4 x 500g", "Mince 4x500g", "Mince 4×500 g"))
    == Line { label: "Mince 4 x 500g", weight: 2000 }
}

test "a count after a pack size in grams is multiplied out too" {
  expect parse(each("Mince 500g x 8", "Mince 500gx8", "Mince 500 g × 8"))
    == Line { label: "Mince 500g x 8", weight: 4000 }
  expect parse("Mince 500g X8") == Line { label: "Mince 500g X8", weight: 4000 }
  expect parse("Mince 500g x 8 #4471") == Line { label: "Mince 500g x 8 #4471", weight: 4000 }
  expect parse(each("Mince 500g x 0", "Mince 501g x 999")) fails Unread.bad_weight
}

test "kilograms still take a count before them, or a price after them" {
  expect parse("Rump steak 4x 1.2kg").weight == 4800
  expect parse("Rump steak 8 x 2.140kg").weight == 17_120
  expect parse(each("Rump 6.42kg x 11.80", "Rump 6.42 x11.80", "Rump 4471 x 6.42kg")).weight == 6420
}

test "packs weigh their size times their count, whichever is written first" (
  grams: PackSize,
  count: PackCount,
) {
  size = "{grams}{each("g", " g", " GRAMS")}"
  times = each(" x ", "x", " X", "x ", "×")
  packs = each("{count}{times}{size}", "{size}{times}{count}")
  line = each("Mince {packs}", "{packs} ox cheek #4471", "Mince\t{packs} per tray\t£8.50")

  // Four digits could be a lot number, so that line is refused, as one of over 500 kg is.
  expect weight_read(line) == if count < 1000 { Weight.of(grams * count) } else { none }
}

test "a marked price or a size after an x isn't a count" {
  after = each("£12", "12 €", "12/kg", "12 / kg", "12 per kg", "12/lb", "8oz")
  expect parse("Skirt {each("620g", "0.62kg")} x {after}").weight == 620
}

test "a count that could mean two things is refused" {
  expect parse(each("Rump steak 2.140 x 8", "Rump 13.2kg x 2")) fails Unread.each_or_all
  expect parse("Mince 2 x 500g x 8") fails Unread.two_counts
  expect parse(
    each("Mince 100g x 4471", "Mince 4471 x 100g", "Mince 500g x 1/2")
  ) fails Unread.unclear_count
}

test "a doubtful count never gives a weight" (grams: PackSize, count: PackCount) {
  times = each(" x ", "x", " X", "x ", "×")
  size = each(weight.kilos(grams), weight.kg(grams), "{weight.kilos(grams)}kg", "2{times}{grams}g")
  expect weight_read("Rump steak {size}{times}{count}{each("", " #4471")}") is none
}

test "a lot number isn't taken for a count of packs" {
  lot = each("lot 12", "batch no. 12", "# 12", "tag UK 12", "lot A 4")
  expect parse("Mince {lot} x {each("500g", "1.2kg")}") fails Unread.unclear_count
  expect parse(each("Mince {lot} 4 x 500g", "Mince lot A 500g x 4")).weight == 2000
}

// A count that may have been missed

test "a pack size isn't taken for the whole weight" {
  line = each(
    "Mince 4 packs of 500g",
    "Mince 500g packs x 4",
    "Mince x8 500g",
    "8 x Mince 500g",
    "Mince 500g x 8 x 2",
    "Mince 1kg bags 8.000",
    "Mince 1kg bags x 8",
    "Rump 1 250 g",
    "Rump 6,42kg,11.80",
    "Burgers 150g\t16",
    "4 rump steaks 850g",
    "Rump 7kg 11.80",
  )
  expect parse(line) fails Unread.size_or_weight
  expect Unread.size_or_weight.reason.contains("whole weight in kg with decimals, as in 0.850kg")
}

test "a pack size isn't taken for the weight in the next cell" {
  expect parse(each("Burgers 150g 2.400", "Burgers 150g\t2.400")) fails Unread.size_or_weight
}

test "packs that are sized in kilograms aren't added as one pack" {
  line = each(
    "Mince 4 packs 0.5kg each",
    "Mince 4 packs of 0.5kg",
    "4 x Mince 0.5kg",
    "Mince 4 bags x 2.5kg",
    "Mince 2 x 4 x 0.5kg",
    "Mince 0.5kg bags x 8",
  )
  expect weights_on(:sheet, line).is_empty()
  expect scan(:sheet, line, small_week().yields).skipped[0].why == :packs_or_all
}

test "the size of a pack is never added as the weight of several" (
  grams: PackGrams,
  count: FewPacks,
) {
  kilos = weight.kilos(grams)
  size = each("{kilos}kg", "{kilos} KG", "{kilos.replace(".", ",")} kilos", kilos)
  form = each(counted_packs + ["Mince N packs K each", "Mince N tubs, K (each)"])
  line = form.replace("K", size).replace("N", "{count}")
  expect weights_on(:sheet, line).is_empty()
}

test "the reason's two examples are added, and weigh the same" {
  example = each("Mince 4 x 0.5kg", "Mince 2.000kg")
  expect Unread.packs_or_all.reason.contains(example) and weights_on(:sheet, example) == [2000]
}

test "kilograms are still read if they're multiplied, or nothing says that they're a pack's" {
  expect weights_on(:sheet, each("Mince 4 x 0.5kg", "Mince 4 packs 2.000kg")) == [2000]
  expect weights_on(:sheet, each("Mince 0.5kg each", "Mince 4 packs 0.5kg")) == [500]
  expect weights_on(:sheet, "8oz sirloin x6 1.4kg") == [1400]
}

test "per pack isn't among the words that hold a line back" {
  expect weights_on(:sheet, "Mince 4 packs 0.5kg per pack") == [500]
}

test "a pack's words don't hold back a line with no count to miss, or a piece" (grams: PackGrams) {
  size = "{weight.kilos(grams)}kg"
  other = each("", "lot 7", "4471", "9 Jan 2027", "£8.50", "11.80", "11,80", "5%", "8oz")
  form = each("Mince {other} pack of K", "Mince K each {other}", "{other} Mince K bags")
  expect weights_on(:sheet, form.replace("K", size)) == [grams]
  expect weights_on(:sheet, form.replace("K", "4 x {size}")) == [grams * 4]
  expect weights_on(:docket, "2 x Rump {other} {size} each") == [grams]
}

// A count on the docket

test "a piece weighs what's written on its line, however many a tray would hold" (
  grams: EachWeight,
  count: FewPacks,
) {
  form = each("N x G g", "NxGg", "G g × N", "Gg XN", "N x K kg", "N×K")
  packs = form.replace("N", "{count}").replace("G", "{grams}").replace("K", weight.kilos(grams))
  line = each("Rump {packs}", "{packs}\trump #7")

  expect weights_on(:sheet, line) == if grams * count <= 500_000 { [grams * count] } else { [] }
  expect weights_on(:docket, line) == if count == 1 { [grams] } else { [] }
  for skipped in scan(:docket, line, small_week().yields).skipped {
    expect skipped.why.reason.contains("a line for each piece")
  }
}

test "a docket's reason doesn't ask for a count that would be refused in turn" {
  line = each("Rump 6.42kg x 2", "Fillet 2 x 900g x 2", "Fillet 900g x 2 11.80")
  expect scan(:docket, line, small_week().yields).skipped[0].why.reason
    .contains("a line for each piece")
}

test "a count that isn't multiplied leaves one piece" {
  expect weights_on(:docket, "2 x Rump 13.2kg") == [13_200]
  expect weights_on(:docket, "Rump 7.00kg 11.80 82.60") == [7000]
}
