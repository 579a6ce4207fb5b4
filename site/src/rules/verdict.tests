import ./fixtures { set_beef }
import ./meat { Piece, Share, letter }
import ./standard_table { standard }
import ./wording

// A finished week, from each piece's delivered and unexplained grams.
fn losing(pieces: [(Int, Int)]) -> Week {
  var week = Week(standard)
  for id, (weight, lost) in pieces {
    week.add_piece(Piece { label: "Rump", primal: "Rump", weight, bone: 0, fat: 0 })
    week.add_tray("Steaks", "Rump steak", weight - lost)
    week.match_tray(id, id)
  }

  week
}

fn standings(week: Week) -> List<Standing> {
  tickets.for_week(week).map(ticket => standing(week, ticket, 2.0))
}

test "the shortfall is in one piece, or in two" {
  expect for_week(losing([(6000, 60), (6000, 900), (6000, 40)]), 2.0) == :mostly_in([1], 900, 1000)
  two = losing([(6000, 500), (6000, 0), (6000, 500), (6000, 10)])
  expect for_week(two, 2.0) == :mostly_in([0, 2], 1000, 1010)
}

test "a piece within the allowance isn't blamed, however little the others lost" {
  expect for_week(losing([(6000, each(50, 120)), (9000, 30)]), 2.0) == :a_little_everywhere
  expect for_week(losing([(6000, 121), (9000, 30)]), 2.0) == :mostly_in([0], 121, 151)
  expect for_week(losing([(6000, 120), (9000, 30)]), 1.9) == :mostly_in([0], 120, 150)
}

test "a week's only piece is blamed only if it's over the allowance" {
  expect for_week(losing([(10_000, 100)]), 2.0) == :a_little_everywhere
  expect for_week(losing([(10_000, 201)]), 2.0) == :mostly_in([0], 201, 201)
}

test "a side isn't blamed for being big" {
  expect for_week(losing([(150_000, 1500), (6000, 60)]), 2.0) == :a_little_everywhere
}

test "a piece with a high rate isn't said to hold most of it, unless it does" {
  expect for_week(losing([(150_000, 1500), (6000, 1500)]), 2.0) == :only_one_over(1, 1500, 3000)
  expect for_week(losing([(6000, 600), (6000, 500)]), 2.0) == :spread([0, 1])
}

test "a gain in one piece doesn't cancel a loss in another" {
  expect for_week(losing([(6000, 1), (6000, -1)]), 2.0) == :overdrawn([1])
  expect for_week(losing([(6000, 0), (6000, 0)]), 2.0) == :nothing_missing
}

test "a piece is high only once it's past the allowance" {
  expect standings(losing([(6000, 120), (6000, 121), (6000, -1)])) == [:fine, :high, :overdrawn]
}

test "nothing is blamed until the trays are placed and the waste is weighed" {
  expect for_week(losing([]), 2.0) == :no_pieces

  var week = losing([(6000, 60), (6000, 900)])
  week.weigh_waste(1, :bone, none)
  expect for_week(week, 2.0) == :waste_to_weigh([1])
  expect standings(week) == [:fine, :unfinished]

  week.add_tray("Mince", "Mince", 800)
  expect for_week(week, 2.0) == :trays_to_place(1, 800)
  expect standings(week) == [:unfinished, :unfinished]
}

// A piece's weight in kilograms, and the grams that each of them lost, which is near the allowance.
type Kilos = Int where 1 <= it <= 150
type PerKilo = Int where 0 <= it <= 60
type Losses = List<(Kilos, PerKilo)> where 1 <= it.size <= 4

test "the finding's words agree with the tickets' stamps" (losses: Losses) {
  week = losing(losses.map(((kilos, lost)) => (kilos * 1000, kilos * lost)))
  (headline, detail) = wording.finding(for_week(week, 2.0), week)
  stamped = week.pieces.keys().filter(id => standings(week)[id] == :high)
  named = week.pieces.keys().filter(id => detail.contains("{letter(id)} (Rump)"))

  expect named.all(id => stamped.has(id))
  expect named.is_empty() == stamped.is_empty()
  expect headline.contains("one rump") == (named.size == 1)
  expect stamped.size >= 2 or not headline.contains("several")
}

test "a waiting tray holds up only the tickets that it could belong to" {
  var week = losing([(6000, 60), (6000, 900)])
  week.set_primal(1, "Side")
  week.add_tray("Joints", "Rolled brisket", 800)
  expect standings(week) == [:fine, :unfinished]

  week.set_cut(2, none)
  expect standings(week) == [:unfinished, :unfinished]
}

test "a piece whose primal isn't chosen yet isn't over the allowance while a tray waits" {
  var week = losing([(6000, 60)])
  week.add_piece(Piece { label: "LMC", primal: none, weight: 9000, bone: 0, fat: 400 })
  week.add_tray("Braising", "Braising steak", 8500)
  expect standings(week) == [:fine, :unfinished]

  week.set_primal(1, "Chuck")
  week.match_tray(1, 1)
  expect standings(week) == [:fine, :fine]
}

test "a piece that loses exactly twice as much per kilo holds most of it" {
  expect for_week(losing([(6000, 400), (6000, 200)]), 2.0) == :mostly_in([0], 400, 600)
  expect for_week(losing([(6000, 399), (6000, 200)]), 2.0) == :spread([0, 1])
}

fn words_for(week: Week) -> Text {
  (headline, detail) = wording.finding(for_week(week, 2.0), week)
  "{headline}. {detail}"
}

test "the finding says all of it only when the other pieces lost nothing" {
  expect words_for(losing([(6000, 500), (9000, 0), (6000, 600), (9000, 0)]))
    == "All of it is in 2 pieces. 1.100 kg of the missing 1.100 kg went from A (Rump) and C (Rump)."
  expect words_for(losing([(6000, 500), (9000, 1), (6000, 600), (9000, 0)]))
    == "Most of it is in 2 pieces. 1.100 kg of the missing 1.101 kg went from A (Rump) and C (Rump)."
}

test "the finding gives the most pressing thing that's left, with its pieces or figures" {
  var week = losing([(6000, 60), (6000, 900), (6000, 10)])
  week.weigh_waste(0, :bone, none)
  week.weigh_waste(1, :fat, none)
  expect words_for(week)
    == "Bone and fat to enter. Fill in the tickets for A and B, with 0 where there was none."

  week.add_tray("Mince", "Mince", 800)
  week.add_tray("Burgers", "Burgers", 300)
  week.share_tray(3, [Share { piece: 1, grams: 799 }])
  expect words_for(week)
    == "2 trays still to place. The bars and tickets show 0.301 kg too much until the cutting sheet is done."

  week.share_tray(4, [Share { piece: 0, grams: 61 }, Share { piece: 2, grams: 11 }])
  expect words_for(week)
    == "More came out than went in. Cuts and waste outweigh A (Rump) and C (Rump). Look for a wrong match or a wrong weight."
}

test "an uncut piece's ticket is finished, whatever the cutting sheet has" {
  var week = losing([])
  week.add_piece(Piece { label: "Fillet", primal: "Fillet", weight: 3000 })
  week.mark_uncut(0, true)
  if each(true, false) { week.add_tray("Special", none, 500) }
  for (now, stamped) in [(2940, Standing.fine), (2939, :high), (3001, :overdrawn)] {
    week.weigh_uncut(0, now)
    expect standings(week) == [stamped]
  }
}

test "the allowance and the finding go by a piece's whole weight, and ask no bone of an uncut one" {
  var week = losing([(70_000, 27_400), (6000, 60)])
  week.add_part(0, meat.Part { primal: "Rump", weight: 26_000 })
  week.add_piece(Piece { label: "Fillet", primal: "Fillet", weight: 3000 })
  week.mark_uncut(2, true)
  expect for_week(week, 2.0) == :a_little_everywhere
  week.reweigh_part(0, 0, 25_999)
  expect for_week(week, 2.0) == :mostly_in([0], 1401, 1461)
}

test "the stamps and the finding follow the beef" {
  var week = losing([(3000, -1000), (6000, -2000)])
  expect for_week(week, 2.0) == :overdrawn([0, 1])
  set_beef(edit week, "Rump steak", 75)
  expect for_week(week, 2.0) == :nothing_missing
  set_beef(edit week, "Rump steak", 70)
  expect for_week(week, 2.0) == :spread([0, 1]) and standings(week) == [:high, :high]
}

test "the weight of the trays still to place is their beef, and they wait until it's all placed" {
  var week = losing([(6000, 2000)])
  set_beef(edit week, "Sausages", 70)
  week.add_tray("Sausages", "Sausages", 1005)
  week.add_tray("Sausages", none, 100)
  expect for_week(week, 2.0) == :trays_to_place(2, 804)

  week.remove_tray(2)
  week.share_tray(1, [Share { piece: 0, grams: 500 }])
  expect for_week(week, 2.0) == :trays_to_place(1, 354)

  week.share_tray(1, [Share { piece: 0, grams: 1004 }])
  set_beef(edit week, "Sausages", 1)
  expect for_week(week, 2.0) == :trays_to_place(1, 0) and standings(week) == [:unfinished]
}
