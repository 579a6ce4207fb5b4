import ./fixtures { in_order, pasted, set_beef }
import ./standard_table { standard }

test "a tray with one source, several or none" {
  week = pasted("Rump 6kg\nBrisket 4kg", "brisket 3kg\nmince 1kg\nfillet 1kg\nspecial 1kg")
  expect in_order(week) == [:from(1, :only_source), :share_it, :no_source, :unknown_cut]
}

test "a lot number settles which rump it was, even for mince" {
  week = pasted("Rump lot no. 7 6kg\nRump 4472 5kg", "rump steak #4472 2kg\nmince tag #7 1kg")
  expect in_order(week) == [:from(1, :same_lot), :from(0, :same_lot)]
}

test "a tray from another lot is only a guess, even with one source" {
  week = pasted("Rump 4471 6kg\nBrisket 4399 4kg", "rump steak 4399 2kg")
  expect in_order(week) == [:from(0, :other_lot)]
}

test "guesses stay with one piece until it's used up" {
  week = pasted("Rump 5kg\nRump 6kg", "rump steak 3kg\npicanha 2kg\nrump steak 2kg")
  expect in_order(week) == [:from(1, :most_left), :from(1, :line_above), :from(0, :most_left)]
}

test "a guess follows a tray that was matched by hand, as long as it fits to the gram" {
  var week = pasted("Rump 5kg\nRump 6kg", "rump steak 3kg\npicanha 2kg")
  week.match_tray(0, 0)
  expect in_order(week) == [:from(0, :line_above)]

  week.weigh_waste(0, :fat, 1)
  expect in_order(week) == [:from(1, :most_left)]
}

test "a guess leaves room for a sure match further down" {
  week = pasted("Rump #1 5kg\nRump #2 6kg", "rump steak 3kg\nrump steak #2 4kg")
  expect matches(for_week(week), false) == [(0, 0)]
  expect matches(for_week(week), true) == [(1, 1)]
}

type Name = side | rump | brisket | sirloin | mince | special
type Digit = Int where 1 <= it <= 3

fn written(rows: [(Name, Digit?, Digit)]) -> Text {
  rows
    .map(((name, lot, kilos)) => "{name.name} {lot.map(it => "#{it}") else ""} {kilos}kg")
    .join("\n")
}

test "no proposal is refused, or changed by confirming the sure ones" (
  docket: List<(Name, Digit?, Digit)>,
  sheet: List<(Name, Digit?, Digit)>,
) {
  var week = pasted(written(docket), written(sheet))
  guesses = matches(for_week(week), false)
  for (tray, piece) in matches(for_week(week), true) { week.match_tray(tray, piece) }
  expect matches(for_week(week), false) == guesses

  for (tray, piece) in guesses { week.match_tray(tray, piece) }
  expect in_order(week).all(proposal => proposal is not :from(_, _))
}

test "a piece with only some of a tray's numbers is still the best guess" {
  week = pasted("Rump 4471 5kg\nRump 4472 6kg", "rump steak 4471 PLU 3010 2kg")
  expect in_order(week) == [:from(0, :other_lot)]
}

test "a misspelled rump doesn't make the other one sure" {
  week = pasted("Rump 6kg\nRupm 6kg", "rump steak 2kg\nmince 1kg")
  expect matches(for_week(week), true).is_empty()
  expect in_order(week) == [:from(0, :unknown_piece), :from(0, :unknown_piece)]
}

test "an unknown piece is ruled out by a lot number, or by choosing its primal" {
  var week = pasted("Rump #1 6kg\nClod #2 6kg", "rump steak #1 2kg\npicanha 1kg")
  expect in_order(week) == [:from(0, :same_lot), :from(0, :unknown_piece)]

  week.set_primal(1, "Chuck")
  expect in_order(week) == [:from(0, :same_lot), :from(0, :only_source)]
}

test "an unknown piece with the tray's lot number keeps the match a guess" {
  week = pasted("Rump #1 6kg\nRupm #1 6kg", "Rump steak #1 2kg")
  expect in_order(week) == [:from(0, :unknown_piece)]
  expect Reason.unknown_piece.words == "a guess, until every primal is chosen"
}

test "a match that's sure is still sure, whichever primal an unknown piece turns out to be" {
  lots: List<Text> = ["", "#1", "#2", "#1 #2"]
  (known, unknown, tray) = (each(lots), each(lots), each(lots))
  week = pasted("Rump {known} 6kg\nBox {unknown} 6kg", "rump steak {tray} 2kg\nmince {tray} 1kg")
  for primal, _ in standard.primals {
    var chosen = copy week
    chosen.set_primal(1, primal)
    later = matches(for_week(chosen), true)
    expect matches(for_week(week), true).all(sure => later.has(sure))
  }
}

test "an uncut piece is no rival, and isn't proposed even for a tray of its own lot" {
  var week = pasted("Rump #1 6kg\nRump #2 7kg", "rump steak 2kg\nmince 1kg\npicanha #2 1kg")
  week.mark_uncut(1, true)
  expect in_order(week) == [:from(0, :only_source), :from(0, :only_source), :from(0, :other_lot)]
  week.mark_uncut(0, true)
  expect in_order(week) == [:no_source, :no_source, :no_source]
}

test "a guess goes by full weights, whatever the trays' beef" {
  var week =
    pasted("Rump 5kg\nRump 6kg", "sausages 3kg\nbrisket 1kg\nrump steak 3kg\npicanha 2.5kg")
  week.match_tray(0, 1)
  set_beef(edit week, each("Sausages", "Rump steak", "Picanha"), each(1, 50, 100))
  expect in_order(week) == [:no_source, :from(0, :most_left), :from(1, :most_left)]
}
