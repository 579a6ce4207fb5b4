import ./standard_table { standard }
import ./weight { Weight }

fn with_sausages_at(percent: BeefPercent) -> Yields {
  var yields = copy standard
  yields.cuts["Sausages"].beef_percent = percent
  yields
}

// Piece 0 gives the first weight, piece 1 the second, and so on.
fn sausages(weight: Weight, given: [Weight]) -> Tray {
  shares = List.filled_by(given.size, piece => Share { piece, grams: given[piece] })
  Tray { label: "Sausages", cut: "Sausages", weight, shares }
}

fn lines(tray: Tray, percent: BeefPercent) -> List<Int> {
  tray.shares.map(share => beef_from(share.piece, tray.shares, percent))
}

test "a tray's beef is to the nearest gram, with a half going up" {
  (weight, percent, beef) = each((1005, 70, 704), (1002, 70, 701), (1015, 70, 711), (49, 1, 0))
  tray = sausages(weight, [])
  expect beef_to_place(with_sausages_at(percent), tray) == beef
  expect in_tray(with_sausages_at(percent), tray) == weight - beef
  expect lines(sausages(weight, [weight]), percent) == [beef]
}

test "a tray with no cut chosen is all beef" {
  tray = Tray { label: "Sausages", cut: none, weight: 1005 }
  expect in_tray(with_sausages_at(70), tray) == 0
  expect beef_to_place(with_sausages_at(70), tray) == 1005
}

test "rounding a tray's shares neither makes a gram of beef nor loses one" {
  expect lines(sausages(2010, [1005, 1005]), 70) == [704, 703]
  expect lines(sausages(3006, [1002, 1002, 1002]), 70) == [701, 702, 701]
  expect beef_to_place(with_sausages_at(70), sausages(2010, [1005])) == 703
}

type Small = Int where 1 <= it <= 3000
type Given = List<Small> where 1 <= it.size <= 12

test "each share's beef is within a gram, and they add up to the tray's" (
  given: Given,
  waiting: u8,
  percent: BeefPercent,
) {
  tray = sausages(given.sum() + waiting, given.map(grams => Weight(grams)))
  counted = lines(tray, percent)
  for at, beef in counted { expect (beef * 100 - given[at] * percent).abs() < 100 }
  expect lines(Tray { ..tray, shares: tray.shares.reversed() }, percent) == counted.reversed()

  exact = tray.weight * percent
  nearest = exact / 100 + (if exact % 100 >= 50 { 1 } else { 0 })
  expect counted.sum() + beef_to_place(with_sausages_at(percent), tray) == nearest
  expect waiting > 0 or counted.sum() == nearest
}
