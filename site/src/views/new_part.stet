// The dialog that adds a part that's still hanging to a piece's ticket.

import widgets/dialog
import widgets/toasts
import ../desk
import ../rules/meat { Part, Piece, PieceId, letter }
import ../rules/weight { Weight }

var opened: (PieceId, Piece)? = none

pub fn open(id: PieceId, piece: Piece) { @opened = (id, piece) }

// If another tab changes the piece, or starts a new week, its letter may stand for other meat.
task close_if_changed {
  run while @opened is some((id, piece)) and desk.week.pieces.get(id) != piece

  @opened = none
}

pub view NewPartDialog() {
  if @opened is some((id, piece)) {
    <dialog.AlertDialog class="new-part" aria-label="Add a part" on.close={@opened = none}>
      <NewPartForm id={id} piece={piece}/>
    </dialog.AlertDialog>
  }
}

// A primal that can't be a part can still be picked, so that the butcher hears why it's refused.
view NewPartForm(id: PieceId, piece: Piece) {
  var primal = piece.primal else ""
  var typed = ""

  fn add() {
    grams = Weight.of(weight.parse(@typed) else 0) else {
      toasts.show("Give the part's weight, like 1.25 or 850g, up to 500 kg.", kind: :error)
      return
    }

    part = Part { primal: @primal, weight: grams }
    if desk.change(week => week.add_part(id, part)) { @opened = none }
  }

  <form on.submit={add()}>
    <hgroup>
      <h2>"Add a part to {letter(id)}"</h2>
      <p>"What's still hanging in the cold room from {piece.label}?"</p>
    </hgroup>
    <label>
      "Primal"
      <select aria-label="Primal of the part" value={edit @primal}>
        for name in desk.week.yields.primals.keys().sorted() {
          <option value={name}>{name}</option>
        }
      </select>
    </label>
    <label>
      "Weight, kg"
      <input class="figure" inputmode="decimal" autocomplete="off" value={edit @typed}/>
    </label>
    <footer>
      <button type="button" on.click={@opened = none}>"Cancel"</button>
      <button class="primary">"Add part"</button>
    </footer>
  </form>
}
