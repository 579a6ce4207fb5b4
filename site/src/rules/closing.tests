import ./meat { Part, letter }
import ./revising
import ./standard_table { standard }
import ./week { Refusal }

fn close(week: Week, title: Str) -> Week {
  closed_on = time.Date.parse("2027-01-09") else panic("it's a date")
  next_week(ClosedWeek { number: 0, title, closed_on, allowance: 2.0, week, notice: none })
}

fn described(week: Week) -> List<Text> {
  week.pieces.map((id, piece) => {
    from = piece.origin.map(origin => "{letter(origin.piece)} of {origin.title}") else "the docket"
    "{letter(id)}: {piece.primal else "?"} {piece.weight}, {piece.label}, from {from}"
  })
}

// Its first piece has been removed, and its hindquarter is overdrawn.
fn first_week() -> Week {
  var week = Week(standard)
  for primal in ["Shin", "Fillet", "Rump", "Hindquarter"] {
    week.add_piece(Piece { label: "{primal} 5102", primal, weight: 20_000, bone: 0 })
  }

  week.remove_piece(0)
  week.add_part(3, Part { primal: "Rump", weight: 8000 })
  week.add_part(3, Part { primal: "Loin", weight: 18_000 })
  week.mark_uncut(1, true)
  week.weigh_uncut(1, 19_970)
  week.add_tray("Steaks", "Rump steak", 3500)
  week
}

test "what hangs is lettered afresh in the tickets' order, and can be carried again" {
  var second = close(first_week(), "one")
  expect described(second) == [
    "A: Fillet 19970, Fillet 5102, from B of one",
    "B: Rump 8000, Hindquarter 5102, from D of one",
    "C: Loin 18000, Hindquarter 5102, from D of one",
  ]
  expect second.trays.is_empty() and tickets.totals(second).cold_room == 0
  expect second.pieces.all((_, piece) => piece.bone is none and piece.fat is none)

  second.mark_uncut(2, true)
  expect described(close(second, "two")) == ["A: Loin 18000, Hindquarter 5102, from C of two"]
}

test "a piece that's brought forward can't be reweighed or removed" {
  var week = close(first_week(), "one")
  before = copy week
  expect week.reweigh_piece(1, 7000) fails Refusal.brought_forward(1)
  expect week.remove_piece(1) fails Refusal.brought_forward(1)
  expect week == before
}

test "a carried loin doesn't turn into its label's hindquarter when Loin leaves the table" {
  var week = close(first_week(), "one")
  var yields = copy week.yields
  yields.remove_primal("Loin")
  revising.revise(edit week, yields)
  expect week.pieces[2].primal is none
}

type Id = Int where 0 <= it <= 2
type Small = Int where 1 <= it <= 3000

type Step =
  | deliver(Small)
  | add_part(Id, Small)
  | mark(Id, Bool)
  | weigh_uncut(Id, Small)
  | weigh_fat(Id, Small)
  | reweigh(Id, Small)
  | remove(Id)
  | close

fn take_step(edit week: Week, step: Step) {
  match step {
    :deliver(weight) => week.add_piece(Piece { label: "Side", primal: "Side", weight })
    :add_part(piece, weight) => week.add_part(piece, Part { primal: "Rump", weight })
    :mark(piece, is_uncut) => week.mark_uncut(piece, is_uncut)
    :weigh_uncut(piece, weight) => week.weigh_uncut(piece, weight)
    :weigh_fat(piece, grams) => week.weigh_waste(piece, :fat, grams)
    :reweigh(piece, weight) => week.reweigh_piece(piece, weight)
    :remove(piece) => week.remove_piece(piece)
    :close => week = close(week, "")
  }
}

test "over any run of weeks, all that was delivered is accounted for just once" (
  steps: List<Step>,
) {
  var week = first_week(), past = List<tickets.Totals>()
  for step in steps {
    if step == :close { past.push(tickets.totals(week)) }
    before = copy week
    take_step(edit week, step) catch _ { expect week == before }

    now = tickets.totals(week)
    weeks = past + [now]
    expect weeks.sum(it => it.delivered)
      == weeks.sum(it => it.trays + it.waste + it.missing) + now.cold_room
  }
}
