// How lots are read, and how that decides which matches are sure.

import ./fixtures { in_order, pasted }
import ./meat { Piece }
import ./proposals { for_week, matches }
import ./standard_table { standard }
import ./week { Week }

type Digit = Int where 1 <= it <= 3
type LotNumber = Int where 1 <= it <= 999_999
type Joiner = Int where 0 <= it < 12
type ShortLot = Int where 1 <= it <= 40
type FurtherLots = List<(Joiner, ShortLot)> where 1 <= it.size <= 3

const two_chucks = "Chuck lot 7 10kg\nChuck lot 8 10kg"

const joiners: List<Text> = [
  " and ", " AND ", ", ", ",", " , ", ", and ", " & ", "&", " &", " + ", "+", "+ ",
]

// Plain lots

test "a size, a count or a short number isn't a lot" {
  expect lots_in(each("Mince 16 x 1000g", "Rump 447", "Rump no 2", "Rump no.2", "tagine4 mix"))
    .is_empty()
}

test "a number like a year is a lot unless it's in a date, and a count never is" {
  expect lots_in(each("Rump 2027", "Rump 9 Jan lot 2027", "Marinated rump 2027")) == ["2027"]
  expect lots_in("Rump 9 Jan 4471") == ["4471"]
  expect lots_in("Mince lot A 500g x 4") == ["a"]
  expect lots_in("Rump tag UK 12") == ["uk", "12"]
}

test "the word \"number\" isn't a lot that a tray and a piece have in common" {
  week = pasted(
    "Rump lot number 7 6kg\nRump #8 5kg",
    "rump steak lot number 8 2kg\nrump steak lot number 9 2kg",
  )
  expect in_order(week) == [:from(1, :same_lot), :from(0, :other_lot)]
}

test "a lot is the same, or differs, however it's announced" {
  announced = "{each("lot", "Tag", "BATCH")}{each(" ", "", "-", " #", " no ", " No.", " number ", " nr. ", " code ", " ref: ")}"
  week = pasted(
    "Rump {announced}7 6kg",
    "picanha {announced}7 1kg\npicanha #7 1kg\npicanha {announced}8 1kg",
  )
  expect in_order(week) == [:from(0, :same_lot), :from(0, :same_lot), :from(0, :other_lot)]
}

test "a year, a country or a batch in common doesn't make another animal's tray sure" {
  (piece, tray) = each(
    ("tag UK 123456", "tag UK 654321"),
    ("lot 7 killed 2 Jan 2027", "lot 8 cut 9 Jan 2027"),
    ("killed 2 Jan 2027", "cut 9 Jan 2027"),
    ("batch 3 lot 7", "batch 3 lot 8"),
    ("lot n° 7", "lot n° 8"),
  )
  week = pasted("Rump {piece} 6kg\nRump 5kg", "rump steak {tray} 2kg")
  expect matches(for_week(week), true).is_empty()
}

test "a tray is sure for just the piece with its number, whatever else the labels share" (
  first: LotNumber,
  step: Digit,
) {
  form = each("lot N", "tag UK N", "lot n° N", "batch 0 lot N", "tag UK 1234567 700N")
  date = each("", "9 Jan 2027", "January 9th 2027", "09/01/2027")
  var week = Week(standard)
  for at in 0..3 {
    marks = "{form.replace("N", "{first + at * step}")} cut {date}"
    if at < 2 {
      week.add_piece(Piece { label: marks, primal: "Rump", weight: 6000 })
    }

    if at > 0 { week.add_tray(marks, "Picanha", 1000) }
  }

  expect matches(for_week(week), true) == [(0, 1)]

  week.remove_piece(1)
  expect matches(for_week(week), true).is_empty()
}

// Lists of lots

test "a label is taken apart into its lots and its other words" {
  expect read("Salt and pepper mix, Lot 7, 8 & 4471") == Reading {
    lots: ["7", "8", "4471"],
    listed: ["8"],
    other_words: ["salt", "and", "pepper", "mix"],
  }
}

test "mince that lists two lots is left to share" {
  week = pasted(two_chucks, "Mince lot 7{each(" and", ",", " &", " +")} 8 4.000")
  expect in_order(week) == [:share_it] and week.trays[0].weight == 4000
}

test "a tray is sure for a piece just when that has every lot that the tray lists" (
  first: ShortLot,
  further: FurtherLots,
) {
  announced = ["lot ", "#", "batch no. ", ""][first % 4]
  lot = if announced.is_empty() { first + 4400 } else { first }
  listed =
    "{announced}{lot}" + further.map(((joiner, other)) => "{joiners[joiner]}{other}").join("")
  line = each(
    "Mince L 4.000kg",
    "4.000 kg\tMince (L)",
    "L, mince, 4.000kg",
    "Mince L Jan 9th 4.000kg",
    "Mince L, Jan 27, 4.000kg",
    "Mince L 4.000kg Jan 2027",
    "Mince L 4.000kg x 11.80",
    "Mince L each 4.000kg",
    "Mince L € 30.00 4.000kg",
    "Mince L\tJan 2027\t4.000kg",
  )
  lots: List<Int> = [lot] + further.map(((_, other)) => Int(other))
  for lacking in [0] + lots {
    on_piece = lots.filter(it => it != lacking).map(it => "#{it}").join(" ")
    week = pasted("Chuck {on_piece} 10.5kg\nChuck #99 10.5kg", line.replace("L", listed))
    expect week.trays[0].weight == 4000
    expect matches(for_week(week), true) == if lacking == 0 { [(0, 0)] } else { [] }
  }

  // A piece's lots are read in the same way.
  week =
    pasted("Chuck {listed} 10.5kg\nChuck #99 10.5kg", "Mince lot {lots[first % lots.size]} 4.000")
  expect matches(for_week(week), true) == [(0, 0)]
}

test "the weight, a count that's multiplied or a date isn't another lot" {
  week = pasted(two_chucks, "Mince lot 7, {each("8 x 500g", "9 Jan 4.000", "4kg")}")
  expect in_order(week) == [:from(0, :same_lot)] and week.trays[0].weight == 4000
}

test "no other number after a lot costs a tray its sure match" (number: Digit) {
  between = each(" and ", ", ", " & ", " + ")
  rest = each(
    " N packs 4.000",
    "&N x 500g",
    "&Nx0.5kg",
    "&N Jan 4.000",
    "&N of January 2027 4.000",
    "&N Jan N x 500g",
    "&N Jan, N packs 4.000",
    "&N/1/27 4.000",
    "&N.000",
    "&Nkg",
    "&\tN",
    "&N% mix 4.000",
    "&4.000kg N packs",
    " 4.000kg&N packs",
    " @ 8.50&N packs 4.000",
    " Hereford&N packs 4.000",
  )
  line = "Mince lot 7" + rest.replace("N", "{number}").replace("&", between)
  expect in_order(pasted(two_chucks, line)) == [:from(0, :same_lot)]
}

test "only a whole number that's joined on with and, &, + or a comma is another lot" {
  sheet = "Mince lot 7 {each("or 8", "8", "and 8A")} 1.000kg"
  expect in_order(pasted(two_chucks, sheet)) == [:from(0, :same_lot)]
  expect pasted(two_chucks, "Mince lot 7 and 8A 1.000").trays.is_empty()
}

test "mince is left to share if it says lots, or if its second lot could be a day" {
  sheet = "Mince {each("lots 7 and 8", "lot 7 and 8 Jan 9")} 1.000kg"
  expect in_order(pasted(two_chucks, sheet)) == [:share_it]
}

// Lots among the words of a line

fn words_where(line: Str, is_wanted: fn(Role) -> Bool) -> List<Text> {
  words = line.words().list().map(word => "{word}")
  roles = roles_of(words)
  List.filled_by(words.size, at => at).filter(at => is_wanted(roles[at])).map(at => words[at])
}

test "a word is a lot if it has a lot number, and no other" {
  expect words_where("2 Rump tag UK 12 and 8 4#7 lot7+4 4471 Jan 2027", role => role.is_lot)
    == ["12", "lot7+4", "4471"]
  expect words_where("2 lot A 16", role => role.comes_after_a_lot) == ["16"]
}

test "a word lists a lot if the line gains one there, whatever comes after it" {
  (line, listing) = each(
    ("lot 7 and 8, 9 & 4471", "8, 9"),
    ("lot 7+4 x 500g", "7+4"),
    ("lot 7 and 8 Jan 9", "8 9"),
    ("lot 7+8+ 500g", "500g"),
    ("Mince and 8 packs", ""),
  )
  expect words_where(line, role => role.lists_a_lot).join(" ") == listing
}

test "a number that's listed after a lot could still be a count of packs" {
  expect pasted(two_chucks, "Mince lot 7, 4 packs of {each("500g", "0.5kg")}").trays.is_empty()
}

test "a listed lot is a loose number, however it's joined on" (joiner: Joiner, count: ShortLot) {
  packs = each("packs of 500g", "packs of 0.5kg", "tubs 0.5kg each", "4kg")
  expect pasted(two_chucks, "Mince lot 7{joiners[joiner]}{count} {packs}").trays.is_empty()
}
