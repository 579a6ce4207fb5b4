import ./beef
import ./fixtures { set_beef }
import ./meat { Piece }
import ./pasting

fn pasted(docket: Str, sheet: Str) -> Week {
  var week = Week(beef.standard)
  pasting.add(edit week, :docket, pasting.scan(:docket, docket, beef.standard).entries)
  pasting.add(edit week, :sheet, pasting.scan(:sheet, sheet, beef.standard).entries)
  week
}

fn in_order(week: Week) -> List<Proposal> {
  proposals = for_week(week)
  week.trays.keys().filter_map(tray => proposals.get(tray))
}

test "a tray with one source, several or none" {
  week = pasted("Rump 6kg\nBrisket 4kg", "brisket 3kg\nmince 1kg\nfillet 1kg\nspecial 1kg")
  expect in_order(week) == [:from(1, :only_source), :share_it, :no_source, :unknown_cut]
}

test "a lot number settles which rump it was, even for mince" {
  week = pasted("Rump lot no. 7 6kg\nRump 4472 5kg", "rump steak #4472 2kg\nmince tag #7 1kg")
  expect in_order(week) == [:from(1, :same_lot), :from(0, :same_lot)]
}

test "a tray from another lot is only a guess, even with one source" {
  week = pasted("Rump 4471 6kg\nBrisket 4399 4kg", "rump steak 4399 2kg")
  expect in_order(week) == [:from(0, :other_lot)]
}

test "the word \"number\" isn't a lot that a tray and a piece have in common" {
  week = pasted(
    "Rump lot number 7 6kg\nRump #8 5kg",
    "rump steak lot number 8 2kg\nrump steak lot number 9 2kg",
  )
  expect in_order(week) == [:from(1, :same_lot), :from(0, :other_lot)]
}

test "a lot is the same, or differs, however it's announced" {
  announced = "{each("lot", "Tag", "BATCH")}{each(" ", "", "-", " #", " no ", " No.", " number ", " nr. ", " code ", " ref: ")}"
  week = pasted(
    "Rump {announced}7 6kg",
    "picanha {announced}7 1kg\npicanha #7 1kg\npicanha {announced}8 1kg",
  )
  expect in_order(week) == [:from(0, :same_lot), :from(0, :same_lot), :from(0, :other_lot)]
}

test "a size, a count or a short number isn't a lot" {
  expect lots_in(each("Mince 16 x 1000g", "Rump 447", "Rump no 2", "Rump no.2", "tagine4 mix"))
    .is_empty()
}

test "guesses stay with one piece until it's used up" {
  week = pasted("Rump 5kg\nRump 6kg", "rump steak 3kg\npicanha 2kg\nrump steak 2kg")
  expect in_order(week) == [:from(1, :most_left), :from(1, :line_above), :from(0, :most_left)]
}

test "a guess follows a tray that was matched by hand, as long as it fits to the gram" {
  var week = pasted("Rump 5kg\nRump 6kg", "rump steak 3kg\npicanha 2kg")
  week.match_tray(0, 0)
  expect in_order(week) == [:from(0, :line_above)]

  week.weigh_waste(0, :fat, 1)
  expect in_order(week) == [:from(1, :most_left)]
}

test "a guess leaves room for a sure match further down" {
  week = pasted("Rump #1 5kg\nRump #2 6kg", "rump steak 3kg\nrump steak #2 4kg")
  expect matches(for_week(week), false) == [(0, 0)]
  expect matches(for_week(week), true) == [(1, 1)]
}

type Name = side | rump | brisket | sirloin | mince | special
type Digit = Int where 1 <= it <= 3

fn written(rows: [(Name, Digit?, Digit)]) -> Text {
  rows
    .map(((name, lot, kilos)) => "{name.name} {lot.map(it => "#{it}") else ""} {kilos}kg")
    .join("\n")
}

test "no proposal is refused, or changed by confirming the sure ones" (
  docket: List<(Name, Digit?, Digit)>,
  sheet: List<(Name, Digit?, Digit)>,
) {
  var week = pasted(written(docket), written(sheet))
  guesses = matches(for_week(week), false)
  for (tray, piece) in matches(for_week(week), true) { week.match_tray(tray, piece) }
  expect matches(for_week(week), false) == guesses

  for (tray, piece) in guesses { week.match_tray(tray, piece) }
  expect in_order(week).all(proposal => proposal is not :from(_, _))
}

test "a year, a country or a batch in common doesn't make another animal's tray sure" {
  (piece, tray) = each(
    ("tag UK 123456", "tag UK 654321"),
    ("lot 7 killed 2 Jan 2027", "lot 8 cut 9 Jan 2027"),
    ("killed 2 Jan 2027", "cut 9 Jan 2027"),
    ("batch 3 lot 7", "batch 3 lot 8"),
    ("lot n° 7", "lot n° 8"),
  )
  week = pasted("Rump {piece} 6kg\nRump 5kg", "rump steak {tray} 2kg")
  expect matches(for_week(week), true).is_empty()
}

type LotNumber = Int where 1 <= it <= 999_999

test "a tray is sure for just the piece with its number, whatever else the labels share" (
  first: LotNumber,
  step: Digit,
) {
  form = each("lot N", "tag UK N", "lot n° N", "batch 0 lot N", "tag UK 1234567 700N")
  date = each("", "9 Jan 2027", "January 9th 2027", "09/01/2027")
  var week = Week(beef.standard)
  for at in 0..3 {
    marks = "{form.replace("N", "{first + at * step}")} cut {date}"
    if at < 2 {
      week.add_piece(Piece { label: marks, primal: "Rump", weight: 6000 })
    }

    if at > 0 { week.add_tray(marks, "Picanha", 1000) }
  }

  expect matches(for_week(week), true) == [(0, 1)]

  week.remove_piece(1)
  expect matches(for_week(week), true).is_empty()
}

test "a piece with only some of a tray's numbers is still the best guess" {
  week = pasted("Rump 4471 5kg\nRump 4472 6kg", "rump steak 4471 PLU 3010 2kg")
  expect in_order(week) == [:from(0, :other_lot)]
}

test "a number like a year is a lot unless it's in a date, and a count never is" {
  expect lots_in(each("Rump 2027", "Rump 9 Jan lot 2027", "Marinated rump 2027")) == ["2027"]
  expect lots_in("Rump 9 Jan 4471") == ["4471"]
  expect lots_in("Mince lot A 500g x 4") == ["a"]
  expect lots_in("Rump tag UK 12") == ["uk", "12"]
}

test "a misspelled rump doesn't make the other one sure" {
  week = pasted("Rump 6kg\nRupm 6kg", "rump steak 2kg\nmince 1kg")
  expect matches(for_week(week), true).is_empty()
  expect in_order(week) == [:from(0, :unknown_piece), :from(0, :unknown_piece)]
}

test "an unknown piece is ruled out by a lot number, or by choosing its primal" {
  var week = pasted("Rump #1 6kg\nClod #2 6kg", "rump steak #1 2kg\npicanha 1kg")
  expect in_order(week) == [:from(0, :same_lot), :from(0, :unknown_piece)]

  week.set_primal(1, "Chuck")
  expect in_order(week) == [:from(0, :same_lot), :from(0, :only_source)]
}

test "an unknown piece with the tray's lot number keeps the match a guess" {
  week = pasted("Rump #1 6kg\nRupm #1 6kg", "Rump steak #1 2kg")
  expect in_order(week) == [:from(0, :unknown_piece)]
  expect Reason.unknown_piece.words == "a guess, until every primal is chosen"
}

test "a match that's sure is still sure, whichever primal an unknown piece turns out to be" {
  lots: List<Text> = ["", "#1", "#2", "#1 #2"]
  (known, unknown, tray) = (each(lots), each(lots), each(lots))
  week = pasted("Rump {known} 6kg\nBox {unknown} 6kg", "rump steak {tray} 2kg\nmince {tray} 1kg")
  for primal, _ in beef.standard.primals {
    var chosen = copy week
    chosen.set_primal(1, primal)
    later = matches(for_week(chosen), true)
    expect matches(for_week(week), true).all(sure => later.has(sure))
  }
}

test "an uncut piece is no rival, and isn't proposed even for a tray of its own lot" {
  var week = pasted("Rump #1 6kg\nRump #2 7kg", "rump steak 2kg\nmince 1kg\npicanha #2 1kg")
  week.mark_uncut(1, true)
  expect in_order(week) == [:from(0, :only_source), :from(0, :only_source), :from(0, :other_lot)]
  week.mark_uncut(0, true)
  expect in_order(week) == [:no_source, :no_source, :no_source]
}

test "a guess goes by full weights, whatever the trays' beef" {
  var week =
    pasted("Rump 5kg\nRump 6kg", "sausages 3kg\nbrisket 1kg\nrump steak 3kg\npicanha 2.5kg")
  week.match_tray(0, 1)
  set_beef(edit week, each("Sausages", "Rump steak", "Picanha"), each(1, 50, 100))
  expect in_order(week) == [:no_source, :from(0, :most_left), :from(1, :most_left)]
}

const two_chucks = "Chuck lot 7 10kg\nChuck lot 8 10kg"

test "mince that lists two lots is left to share" {
  week = pasted(two_chucks, "Mince lot 7{each(" and", ",", " &", " +")} 8 4.000")
  expect in_order(week) == [:share_it] and week.trays[0].weight == 4000
}

test "the weight, a count that's multiplied or a date isn't another lot" {
  week = pasted(two_chucks, "Mince lot 7, {each("8 x 500g", "9 Jan 4.000", "4kg")}")
  expect in_order(week) == [:from(0, :same_lot)] and week.trays[0].weight == 4000
}

test "a number that's listed after a lot could still be a count of packs" {
  expect pasted(two_chucks, "Mince lot 7, 4 packs of {each("500g", "0.5kg")}").trays.is_empty()
}

type Joiner = Int where 0 <= it < 12
type ShortLot = Int where 1 <= it <= 40
type FurtherLots = List<(Joiner, ShortLot)> where 1 <= it.size <= 3

const joiners: List<Text> = [
  " and ", " AND ", ", ", ",", " , ", ", and ", " & ", "&", " &", " + ", "+", "+ ",
]

test "a tray is sure for a piece just when that has every lot that the tray lists" (
  first: ShortLot,
  further: FurtherLots,
) {
  announced = ["lot ", "#", "batch no. ", ""][first % 4]
  lot = if announced.is_empty() { first + 4400 } else { first }
  listed =
    "{announced}{lot}" + further.map(((joiner, other)) => "{joiners[joiner]}{other}").join("")
  line = each(
    "Mince L 4.000kg",
    "4.000 kg\tMince (L)",
    "L, mince, 4.000kg",
    "Mince L Jan 9th 4.000kg",
    "Mince L, Jan 27, 4.000kg",
    "Mince L 4.000kg Jan 2027",
    "Mince L 4.000kg x 11.80",
    "Mince L each 4.000kg",
    "Mince L € 30.00 4.000kg",
    "Mince L\tJan 2027\t4.000kg",
  )
  lots: List<Int> = [lot] + further.map(((_, other)) => Int(other))
  for lacking in [0] + lots {
    on_piece = lots.filter(it => it != lacking).map(it => "#{it}").join(" ")
    week = pasted("Chuck {on_piece} 10.5kg\nChuck #99 10.5kg", line.replace("L", listed))
    expect week.trays[0].weight == 4000
    expect matches(for_week(week), true) == if lacking == 0 { [(0, 0)] } else { [] }
  }

  // A piece's lots are read in the same way.
  week =
    pasted("Chuck {listed} 10.5kg\nChuck #99 10.5kg", "Mince lot {lots[first % lots.size]} 4.000")
  expect matches(for_week(week), true) == [(0, 0)]
}

test "no other number after a lot costs a tray its sure match" (number: Digit) {
  between = each(" and ", ", ", " & ", " + ")
  rest = each(
    " N packs 4.000",
    "&N x 500g",
    "&Nx0.5kg",
    "&N Jan 4.000",
    "&N of January 2027 4.000",
    "&N Jan N x 500g",
    "&N Jan, N packs 4.000",
    "&N/1/27 4.000",
    "&N.000",
    "&Nkg",
    "&\tN",
    "&N% mix 4.000",
    "&4.000kg N packs",
    " 4.000kg&N packs",
    " @ 8.50&N packs 4.000",
    " Hereford&N packs 4.000",
  )
  line = "Mince lot 7" + rest.replace("N", "{number}").replace("&", between)
  expect in_order(pasted(two_chucks, line)) == [:from(0, :same_lot)]
}

test "a listed lot is a loose number, however it's joined on" (joiner: Joiner, count: ShortLot) {
  packs = each("packs of 500g", "packs of 0.5kg", "tubs 0.5kg each", "4kg")
  expect pasted(two_chucks, "Mince lot 7{joiners[joiner]}{count} {packs}").trays.is_empty()
}

test "only a whole number that's joined on with and, &, + or a comma is another lot" {
  sheet = "Mince lot 7 {each("or 8", "8", "and 8A")} 1.000kg"
  expect in_order(pasted(two_chucks, sheet)) == [:from(0, :same_lot)]
  expect pasted(two_chucks, "Mince lot 7 and 8A 1.000").trays.is_empty()
}

test "mince is left to share if it says lots, or if its second lot could be a day" {
  sheet = "Mince {each("lots 7 and 8", "lot 7 and 8 Jan 9")} 1.000kg"
  expect in_order(pasted(two_chucks, sheet)) == [:share_it]
}
