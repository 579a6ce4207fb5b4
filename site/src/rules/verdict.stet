// The answer to the butcher's question: is the shortfall a little everywhere, or all in one place?

import ./counting { placed }
import ./meat { PieceId, Tray }
import ./rusk { beef_waiting }
import ./tickets { Ticket }
import ./week { Week }

pub type Percent = Decimal(1)

// How much of a piece may go to drip and the saw before it's worth asking about.
pub type Allowance = Percent where 0 <= it <= 100, "Give a percentage from 0 to 100."

pub type Standing = overdrawn | unfinished | high | fine

// This spells out the allowance, so that the claims don't just trust `allowed_grams`.
spec fn is_over(ticket: Ticket, allowance: Allowance) -> Bool {
  ticket.unexplained * 1000 > ticket.piece.weight * allowance.units
}

spec fn is_weighed(ticket: Ticket) -> Bool {
  ticket.piece.uncut is not none or (ticket.piece.bone is not none and ticket.piece.fat is not none)
}

// Its bone and fat are in, and so is the cutting sheet, where no tray that's waiting could be its.
// A piece that's not cut yet needs none of that.
spec fn is_complete(week: Week, ticket: Ticket) -> Bool {
  if ticket.piece.uncut is not none { return true }

  is_weighed(ticket) and not week.trays.is_empty() and every _, tray in week.trays {
    placed(tray.shares) == tray.weight
      or (tray.cut is not none
        and ticket.piece.primal is not none
        and not week.can_supply(ticket.id, tray))
  }
}

pub fn standing(week: Week, ticket: Ticket, allowance: Allowance) -> Standing {
  // A negative figure is always flagged, however small it is and whatever is left to do.
  claim (result == :overdrawn) == (ticket.unexplained < 0)
  claim if result is :high | :fine { (result == :high) == is_over(ticket, allowance) }
  claim (result == :high) == (is_complete(week, ticket) and is_over(ticket, allowance))
  claim (result == :fine)
    == (is_complete(week, ticket) and ticket.unexplained >= 0 and not is_over(ticket, allowance))

  if ticket.unexplained < 0 { return :overdrawn }
  if lacks_waste(ticket) or may_gain_a_tray(week, ticket) { return :unfinished }
  if ticket.unexplained > allowed_grams(ticket, allowance) { :high } else { :fine }
}

pub fn allowed_grams(ticket: Ticket, allowance: Allowance) -> Int {
  ticket.piece.weight * allowance.units / 1000
}

fn lacks_waste(ticket: Ticket) -> Bool {
  ticket.piece.uncut is none and (ticket.piece.bone is none or ticket.piece.fat is none)
}

fn may_gain_a_tray(week: Week, ticket: Ticket) -> Bool {
  if ticket.piece.uncut is not none { return false }

  week.trays.is_empty()
    or week.trays.any((_, tray) => tray.unplaced() > 0 and may_belong_to(week, tray, ticket))
}

// Until both the cut and the primal are chosen, the table can't rule a tray out.
fn may_belong_to(week: Week, tray: Tray, ticket: Ticket) -> Bool {
  tray.cut is none or ticket.piece.primal is none or week.can_supply(ticket.id, tray)
}

pub type Verdict =
  | no_pieces
  | no_trays
  | overdrawn(List<PieceId>)
  | trays_to_place(count: Int, grams: Int)
  | waste_to_weigh(List<PieceId>)
  | nothing_missing
  | mostly_in(pieces: List<PieceId>, grams: Int, of_all: Int)
  | a_little_everywhere
  // No few pieces hold most of it, but this one piece is over the allowance, or these several are.
  | only_one_over(piece: PieceId, grams: Int, of_all: Int)
  | spread(List<PieceId>)

// The pieces that a finding says the weight went from.
spec fn blamed(found: Verdict) -> [PieceId] {
  match found {
    :mostly_in(pieces, _, _) => pieces
    :only_one_over(piece, _, _) => [piece]
    :spread(pieces) => pieces
    :no_pieces | :no_trays | :overdrawn(_) | :trays_to_place(_, _) | :waste_to_weigh(_) => []
    :nothing_missing | :a_little_everywhere => []
  }
}

// Every tray is placed, all the bone and fat is weighed, and no ticket is overdrawn.
spec fn is_finished(week: Week, all: [Ticket]) -> Bool {
  not all.is_empty()
    and not week.trays.is_empty()
    and every _, tray in week.trays { placed(tray.shares) == tray.weight }
    and every ticket in all { ticket.unexplained >= 0 and is_weighed(ticket) }
}

// So the finding never says where the weight went while a ticket is stamped as not finished.
pub proof fn finished_week_has_finished_tickets(week: Week, all: [Ticket]) {
  require is_finished(week, all)
  claim every ticket in all { is_complete(week, ticket) }
}

// It lost at least twice as much per kilo as all the other pieces did together.
spec fn is_twice_as_bad(ticket: Ticket, all_lost: Int, all_delivered: Int) -> Bool {
  (others_lost, others_delivered) =
    (all_lost - ticket.unexplained, all_delivered - ticket.piece.weight)
  ticket.unexplained * others_delivered >= 2 * others_lost * ticket.piece.weight
}

// The finding for a finished week, with the pieces that it names and its figures.
spec fn says_where_it_went(found: Verdict, all: [Ticket], allowance: Allowance) -> Bool {
  missing = all.sum(ticket => ticket.unexplained)
  if missing == 0 { return found == :nothing_missing }

  delivered = all.sum(ticket => ticket.piece.weight)
  over = all.filter(ticket => is_over(ticket, allowance))
  worst = over.filter(ticket => is_twice_as_bad(ticket, missing, delivered))
  in_worst = worst.sum(ticket => ticket.unexplained)
  if in_worst > missing - in_worst {
    return found is :mostly_in(pieces, grams, of_all)
      and pieces == worst.map(ticket => ticket.id)
      and grams == in_worst
      and of_all == missing
  }

  match found {
    :a_little_everywhere => over.is_empty()
    :only_one_over(piece, grams, of_all) =>
      over is [only] and piece == only.id and grams == only.unexplained and of_all == missing
    :spread(pieces) => over.size >= 2 and pieces == over.map(ticket => ticket.id)
    else => false
  }
}

pub fn for_week(week: Week, allowance: Allowance) -> Verdict {
  spec shown = tickets.for_week(week)
  spec over = shown.filter(ticket => is_over(ticket, allowance))
  spec overdrawn = shown.filter(ticket => ticket.unexplained < 0)
  spec unweighed = shown.filter(ticket => not is_weighed(ticket))
  spec waiting = week.trays.values().count(tray => placed(tray.shares) < tray.weight)
  spec is_under_way = not shown.is_empty() and overdrawn.is_empty() and not week.trays.is_empty()

  // An overdrawn ticket is reported whatever is left to do, and otherwise the next job is.
  claim (result is :overdrawn(_)) == not overdrawn.is_empty()
  claim (result == :no_pieces) == week.pieces.is_empty()
  claim (result == :no_trays)
    == (not shown.is_empty() and overdrawn.is_empty() and week.trays.is_empty())
  claim (result is :trays_to_place(_, _)) == (is_under_way and waiting > 0)
  claim (result is :waste_to_weigh(_))
    == (is_under_way and waiting == 0 and not unweighed.is_empty())

  claim if result is :overdrawn(pieces) { pieces == overdrawn.map(ticket => ticket.id) }
  claim if result is :waste_to_weigh(pieces) { pieces == unweighed.map(ticket => ticket.id) }
  claim if result is :trays_to_place(count, grams) {
    count == waiting and grams == week.trays.values().sum(tray => beef_waiting(week.yields, tray))
  }

  // A piece is blamed only if its ticket is stamped as over the allowance.
  claim every ticket in shown {
    if blamed(result).has(ticket.id) { standing(week, ticket, allowance) == :high }
  }

  // When just one piece is over the allowance it's named, and one piece is never "several".
  claim if is_finished(week, shown) and over is [only] { blamed(result) == [only.id] }
  claim if result is :spread(_) { over.size >= 2 }

  claim (result == :a_little_everywhere)
    == (is_finished(week, shown)
      and shown.sum(ticket => ticket.unexplained) > 0
      and every ticket in shown { not is_over(ticket, allowance) })

  claim if is_finished(week, shown) { says_where_it_went(result, shown, allowance) }
  claim if not is_finished(week, shown) { blamed(result).is_empty() and result != :nothing_missing }

  // The finding's whole is the "Missing" that's printed under it, and its part is never more.
  claim if result is :mostly_in(_, grams, of_all) | :only_one_over(_, grams, of_all) {
    of_all == tickets.totals(week).missing and 0 < grams <= of_all
  }

  // A gain in one piece never passes for "nothing missing" from another.
  claim if result == :nothing_missing {
    every ticket in shown { ticket.unexplained == 0 }
  }

  all = tickets.for_week(week)
  prove every i in 0..all.size {
    every j in 0..all.size { i == j or all[i].id != all[j].id }
  }

  prove if is_finished(week, all) {
    week.trays.values().sum(tray => beef_waiting(week.yields, tray)) == 0
  }

  whats_in_the_way(week, all) else where_it_went(all, allowance)
}

// A tray that isn't placed, or bone that isn't weighed, would be blamed on the wrong piece.
fn whats_in_the_way(week: Week, all: [Ticket]) -> Verdict? {
  claim if result is some(found) { blamed(found).is_empty() and found is not :spread(_) }
  claim (result is none) == is_finished(week, all)
  claim if result is some(:trays_to_place(count, grams)) {
    count == week.trays.values().count(tray => placed(tray.shares) < tray.weight)
      and grams == week.trays.values().sum(tray => beef_waiting(week.yields, tray))
  }

  overdrawn = all.filter(ticket => ticket.unexplained < 0)
  unplaced = week.trays.values().map(tray => tray.unplaced()).filter(grams => grams > 0)
  unweighed = all.filter(ticket => lacks_waste(ticket))
  prove week.trays.values().map(tray => tray.unplaced())
    == week.trays.values().map(tray => tray.weight - placed(tray.shares))
  prove every tray in week.trays.values() { placed(tray.shares) <= tray.weight }
  prove unplaced.size == week.trays.values().count(tray => placed(tray.shares) < tray.weight)

  if all.is_empty() { return :no_pieces }
  if not overdrawn.is_empty() { return :overdrawn(ids(overdrawn)) }
  if week.trays.is_empty() { return :no_trays }
  if not unplaced.is_empty() {
    beef = week.trays.values().sum(tray => rusk.beef_to_place(week.yields, tray))
    return :trays_to_place(unplaced.size, beef)
  }

  if not unweighed.is_empty() { return :waste_to_weigh(ids(unweighed)) }
  none
}

fn where_it_went(all: [Ticket], allowance: Allowance) -> Verdict {
  proved require every ticket in all { ticket.unexplained >= 0 }
  claim says_where_it_went(result, all, allowance)
  claim if result is :mostly_in(_, grams, of_all) | :only_one_over(_, grams, of_all) {
    of_all == all.sum(ticket => ticket.unexplained) and 0 < grams <= of_all
  }

  claim every id in blamed(result) {
    any ticket in all { ticket.id == id and is_over(ticket, allowance) }
  }

  spec over = all.filter(ticket => is_over(ticket, allowance))
  claim if over is [only] { blamed(result) == [only.id] }
  claim if result is :spread(_) { over.size >= 2 }

  claim (result == :a_little_everywhere)
    == (all.sum(ticket => ticket.unexplained) != 0
      and every ticket in all { not is_over(ticket, allowance) })

  missing = all.sum(ticket => ticket.unexplained)
  delivered = all.sum(ticket => ticket.piece.weight)
  if missing == 0 { return :nothing_missing }

  high = all.filter(ticket => ticket.unexplained > allowed_grams(ticket, allowance))
  prove high == all.filter(ticket => is_over(ticket, allowance))
  worst = high.filter(ticket => loses_twice_as_fast(ticket, missing, delivered))
  prove worst == high.filter(ticket => is_twice_as_bad(ticket, missing, delivered))
  in_worst = worst.sum(ticket => ticket.unexplained)
  if in_worst * 2 > missing { return :mostly_in(ids(worst), in_worst, missing) }

  match high {
    [] => :a_little_everywhere
    [only] => :only_one_over(only.id, only.unexplained, missing)
    else => :spread(ids(high))
  }
}

// This compares a piece with all the others, kilo for kilo, so a side isn't blamed for being big.
fn loses_twice_as_fast(ticket: Ticket, missing: Int, delivered: Int) -> Bool {
  claim result == is_twice_as_bad(ticket, missing, delivered)

  (lost, weight) = (ticket.unexplained, ticket.piece.weight)
  lost * (delivered - weight) >= 2 * (missing - lost) * weight
}

fn ids(some_tickets: [Ticket]) -> List<PieceId> { some_tickets.map(ticket => ticket.id) }
