import ./fixtures { brisket, joint, mince, rump, set_beef, small_week, steak }
import ./meat { Part, Share }

test "a ticket lists its own trays and its part of the mince" {
  var week = small_week()
  week.match_tray(steak, rump)
  week.match_tray(joint, brisket)
  week.share_tray(mince, [Share { piece: rump, grams: 1200 }, Share { piece: brisket, grams: 800 }])
  week.weigh_waste(rump, :bone, 300)
  week.weigh_waste(rump, :fat, 450)
  week.weigh_waste(brisket, :fat, 500)

  tickets = for_week(week)
  expect tickets[0].lines == [
    CutLine {
      tray: steak,
      label: "Steaks",
      weight: 3500,
      percent: 100,
      beef: 3500,
      is_share: false,
    },
    CutLine { tray: mince, label: "Mince", weight: 1200, percent: 100, beef: 1200, is_share: true },
  ]
  expect tickets.map(ticket => ticket.unexplained) == [550, -100]
  expect totals(week) == Totals {
    delivered: 10_000,
    brought_forward: 0,
    rusk_and_water: 0,
    trays: 8300,
    waste: 1250,
    cold_room: 0,
    missing: 450,
  }
}

test "parts come off the foot, and off what's missing" {
  var week = small_week()
  week.match_tray(steak, rump)
  week.add_part(rump, Part { primal: "Rump", weight: 2000 })
  week.add_part(rump, Part { primal: "Rump", weight: 600 })
  expect for_week(week).map(ticket => (ticket.cold_room, ticket.unexplained))
    == [(2600, -100), (0, 4000)]
  expect totals(week).cold_room == 2600 and totals(week).missing == -900
}

test "an uncut piece hangs at its own weight, until it's weighed again" {
  var week = small_week()
  week.mark_uncut(rump, true)
  week.reweigh_piece(rump, 6100)
  expect for_week(week)[0].cold_room == 6100
  week.weigh_uncut(rump, 6000)
  week.reweigh_piece(rump, 6200)
  expect for_week(week)[0].cold_room == 6000 and for_week(week)[0].unexplained == 200

  week.mark_uncut(rump, false)
  expect for_week(week)[0].cold_room == 0
  week.mark_uncut(rump, true)
  expect for_week(week)[0].cold_room == 6200
}

test "a line counts the beef in its share, and the rusk is added back, placed or not" {
  var week = small_week()
  set_beef(edit week, "Mince", 80)
  week.share_tray(mince, [Share { piece: rump, grams: 1500 }])
  expect for_week(week)[0].lines == [
    CutLine { tray: mince, label: "Mince", weight: 1500, percent: 80, beef: 1200, is_share: true },
  ]
  expect for_week(week).map(ticket => (ticket.cuts, ticket.unexplained))
    == [(1200, 4800), (0, 4000)]
  sums = totals(week)
  expect (sums.rusk_and_water, sums.trays, sums.missing) == (400, 8300, 2100)
}

test "a share whose beef rounds to nothing still has its line" {
  var week = small_week()
  set_beef(edit week, "Mince", 1)
  week.share_tray(mince, [Share { piece: rump, grams: 49 }])
  expect for_week(week)[0].lines.map(line => (line.weight, line.beef)) == [(49, 0)]
}

type Id = Int where 0 <= it <= 3
type Small = Int where 1 <= it <= 3000

type Step =
  | match_tray(Id, Id)
  | share(Id, List<(Id, Small)>)
  | reweigh_tray(Id, Small)
  | reweigh_piece(Id, Small)
  | weigh_fat(Id, Small)
  | add_part(Id, Small)
  | reweigh_part(Id, Id, Small)
  | remove_part(Id, Id)
  | mark(Id, Bool)
  | weigh_uncut(Id, Small)
  | call_it_mince(Id)
  | call_it_shin(Id)
  | strike_out_mince
  | set_mince_beef(BeefPercent)
  | remove_piece(Id)
  | remove_tray(Id)

fn take_step(edit week: Week, step: Step) {
  match step {
    :match_tray(tray, piece) => week.match_tray(tray, piece)
    :share(tray, parts) =>
      week.share_tray(tray, parts.map(((piece, grams)) => Share { piece, grams }))
    :reweigh_tray(tray, grams) => week.reweigh_tray(tray, grams)
    :reweigh_piece(piece, grams) => week.reweigh_piece(piece, grams)
    :weigh_fat(piece, grams) => week.weigh_waste(piece, :fat, grams)
    :add_part(piece, weight) => week.add_part(piece, Part { primal: "Rump", weight })
    :reweigh_part(piece, at, weight) => week.reweigh_part(piece, at, weight)
    :remove_part(piece, at) => week.remove_part(piece, at)
    :mark(piece, is_uncut) => week.mark_uncut(piece, is_uncut)
    :weigh_uncut(piece, weight) => week.weigh_uncut(piece, weight)
    :call_it_mince(tray) => week.set_cut(tray, "Mince")
    :call_it_shin(piece) => week.set_primal(piece, "Shin")
    :strike_out_mince => {
      var yields = copy week.yields
      yields.remove_cut("Mince")
      week.set_yields(yields)
    }
    :set_mince_beef(percent) => if week.yields.cuts.has("Mince") {
      set_beef(edit week, "Mince", percent)
    }
    :remove_piece(piece) => week.remove_piece(piece)
    :remove_tray(tray) => week.remove_tray(tray)
  }
}

// The beef in this much of a tray.
fn plain_beef(week: Week, tray: meat.Tray, grams: Int) -> Int {
  cut = tray.cut else return grams
  row = week.yields.cuts.get(cut) else return grams
  hundredths = grams * row.beef_percent
  hundredths / 100 + (if hundredths % 100 >= 50 { 1 } else { 0 })
}

test "after any steps, the tickets agree with the week's totals" (steps: List<Step>) {
  var week = small_week()
  for step in steps {
    before = copy week
    take_step(edit week, step) catch _ { expect week == before }

    unexplained = for_week(week).sum(ticket => ticket.unexplained)
    unplaced = week.trays.values().sum(
      tray => plain_beef(week, tray, tray.weight) - plain_beef(week, tray, meat.total(tray.shares))
    )
    expect unexplained - unplaced == totals(week).missing
  }
}
