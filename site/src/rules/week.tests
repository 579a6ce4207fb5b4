import ./fixtures { brisket, mince, rump, small_week, steak }

test "a cut is refused by a primal that can't yield it, and keeps its earlier match" {
  var week = small_week()
  week.match_tray(steak, rump)
  before = copy week
  expect week.match_tray(steak, brisket) fails Refusal.cannot_yield(1, 0)
  expect week == before
}

test "mince can be shared to the last gram, and no further" {
  var week = small_week()
  week.share_tray(mince, [Share { piece: rump, grams: 1200 }, Share { piece: brisket, grams: 800 }])
  expect week.trays[mince].unplaced() == 0

  too_much = [Share { piece: rump, grams: 1201 }, Share { piece: brisket, grams: 800 }]
  expect week.share_tray(mince, too_much) fails Refusal.over_shared(2001, 2000)
  expect week.trays[mince].shares.map(share => share.grams) == [1200, 800]
}

test "a tray that's partly shared has no only source" {
  var week = small_week()
  week.share_tray(mince, [Share { piece: rump, grams: 1200 }])
  expect week.trays[mince].unplaced() == 800
  expect week.trays[mince].only_source() is none
}

test "nothing matches a name that isn't known" {
  var week = small_week()
  week.add_tray("Special", none, 500)
  week.add_piece(Piece { label: "Box", primal: none, weight: 500 })
  expect week.match_tray(3, rump) fails Refusal.cannot_yield(0, 3)
  expect week.match_tray(mince, 2) fails Refusal.cannot_yield(2, 2)
  expect week.match_tray(9, rump) fails Refusal.gone
}

test "a reweighed tray takes its only share with it, but can't go under several" {
  var week = small_week()
  week.match_tray(steak, rump)
  week.reweigh_tray(steak, 3000)
  expect week.trays[steak].shares == [Share { piece: rump, grams: 3000 }]

  week.share_tray(mince, [Share { piece: rump, grams: 1200 }, Share { piece: brisket, grams: 800 }])
  expect week.reweigh_tray(mince, 1999) fails Refusal.over_shared(2000, 1999)
  week.reweigh_tray(mince, 2100)
  expect week.trays[mince].unplaced() == 100
}

test "no correction can leave a match that's impossible" {
  var week = small_week()
  week.match_tray(steak, rump)
  before = copy week
  var yields = copy week.yields
  yields.remove_cut("Rump steak")

  expect week.set_primal(rump, "Brisket") fails Refusal.breaks_match(0, 0)
  expect week.set_cut(steak, "Shin") fails Refusal.breaks_match(0, 0)
  expect week.set_yields(yields) fails Refusal.breaks_match(0, 0)
  expect week == before

  week.set_primal(rump, "Hindquarter")
  week.set_cut(steak, "Picanha")
  week.set_yields(yields)
  expect week.trays[steak].only_source() == rump
}

test "removing a piece frees its shares, and nobody else's" {
  var week = small_week()
  week.share_tray(mince, [Share { piece: rump, grams: 1200 }, Share { piece: brisket, grams: 800 }])
  week.remove_piece(rump)
  expect week.trays[mince].shares == [Share { piece: brisket, grams: 800 }]
  expect week.pieces.keys() == [brisket]
}

test "the other trays keep their numbers and their order when one is removed" {
  var week = small_week()
  week.remove_tray(steak)
  week.add_tray("Burgers", "Burgers", 500)
  expect week.trays.keys() == [1, 2, 3]
}

fn week_of_one(primal: Text?) -> Week {
  var week = Week(small_week().yields)
  week.add_piece(Piece { label: "Beef", primal, weight: 12_000 })
  week
}

fn possible_parts(whole: Text?) -> List<Text> {
  var week = week_of_one(whole)
  for primal in week.yields.primals.keys() {
    week.add_part(0, Part { primal, weight: 1 }) catch _ { continue }
  }

  week.pieces[0].parts.map(part => part.primal)
}

// A fillet yields stir-fry strips and a loin doesn't, but they're made from trim.
test "a part is the piece's own primal, or one whose cuts the piece can all yield" {
  expect possible_parts("Loin") == ["Loin", "Striploin", "Fillet"]
  expect possible_parts("Forequarter")
    == ["Forequarter", "Chuck", "Fore rib", "Short rib", "Brisket", "Shin"]
  expect possible_parts("Rump") == ["Rump"]
  expect possible_parts(none).is_empty()
}

test "parts are reweighed and removed one at a time" {
  var week = week_of_one("Loin")
  for primal in ["Fillet", "Striploin", "Fillet"] {
    week.add_part(0, Part { primal, weight: 2000 })
  }

  week.reweigh_part(0, 2, 1500)
  week.remove_part(0, 0)
  expect week.pieces[0].parts
    == [Part { primal: "Striploin", weight: 2000 }, Part { primal: "Fillet", weight: 1500 }]
  expect week.remove_part(0, 2) fails Refusal.gone
  expect week.reweigh_part(0, 2, 1) fails Refusal.gone
}

test "no correction or table edit can leave a part that's impossible" {
  var week = week_of_one("Loin")
  week.add_part(0, Part { primal: "Fillet", weight: 2000 })
  before = copy week
  var yields = copy week.yields
  match each(0..5) {
    0 => yields.primals["Loin"].cuts.retain(cut => cut != "Fillet steak")
    1 => yields.primals["Fillet"].cuts.push("Shin")
    2 => yields.cuts["Stir-fry strips"].is_from_trim = false
    3 => yields.remove_primal("Fillet")
    else => yields.remove_primal("Loin")
  }

  expect week.set_yields(yields) fails Refusal.breaks_part(0, "Fillet")
  expect week.set_primal(0, "Striploin") fails Refusal.breaks_part(0, "Fillet")
  expect week.set_primal(0, none) fails Refusal.breaks_part(0, "Fillet")
  expect week == before
  expect week.set_primal(0, "Hindquarter") succeeds
}

test "a piece can't be marked once anything has come off it" {
  var week = small_week()
  match each(0..4) {
    0 => week.share_tray(mince, [Share { piece: rump, grams: 1 }])
    1 => week.add_part(rump, Part { primal: "Rump", weight: 1 })
    2 => week.weigh_waste(rump, :bone, 1)
    else => week.weigh_waste(rump, :fat, 1)
  }

  expect week.mark_uncut(rump, true) fails Refusal.already_cut(0)
  week.weigh_waste(brisket, :bone, 0)
  expect week.mark_uncut(brisket, true) succeeds
}

test "a marked piece takes no tray, bone, fat or part" {
  var week = small_week()
  week.mark_uncut(rump, true)
  before = copy week
  expect week.match_tray(steak, rump) fails Refusal.cannot_yield(0, 0)
  expect week.share_tray(mince, [Share { piece: rump, grams: 1 }]) fails Refusal.cannot_yield(0, 2)
  expect week.weigh_waste(rump, each(Waste.all), 1) fails Refusal.not_cut_yet(0)
  expect week.add_part(rump, Part { primal: "Rump", weight: 1 }) fails Refusal.not_cut_yet(0)
  expect week == before
}

test "a marked piece always has a known primal" {
  var week = week_of_one(none)
  expect week.mark_uncut(0, true) fails Refusal.needs_primal(0)
  week.set_primal(0, "Loin")
  week.mark_uncut(0, true)
  var yields = copy week.yields
  yields.remove_primal("Loin")
  expect week.set_yields(yields) fails Refusal.breaks_mark(0)
  expect week.set_primal(0, "Rump") succeeds
}
