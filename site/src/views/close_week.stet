// The dialog that asks before a week is closed.

import widgets/dialog
import ../desk
import ../drafts
import ../rules/closing { ClosedWeek }
import ../rules/meat { letter }
import ../rules/verdict
import ../rules/weight { kg }
import ../rules/wording
import ./steps

var offered: ClosedWeek? = none

pub fn open() { @offered = desk.as_closed() }

// What's agreed to has to be what's closed, and another tab may change the week or close it first.
task close_if_changed {
  run while @offered is some(shown)
    and (shown.week != desk.week or shown.allowance != desk.form.allowance)

  @offered = none
}

fn agree() {
  desk.close_week()
  @offered = none
  steps.open(:docket)
}

pub view CloseWeekDialog() {
  if @offered is some(closed) {
    <dialog.AlertDialog class="closing" aria-label="Close this week" on.close={@offered = none}>
      <form on.submit={agree()}>
        <hgroup>
          <h2 tabindex="-1" autofocus>"Close this week?"</h2>
          <p>"It's kept under Past weeks, where it can't be edited."</p>
        </hgroup>
        <Outcome closed={closed}/>
        <Carried closed={closed}/>
        <footer>
          <button type="button" on.click={@offered = none}>"Cancel"</button>
          <button class="primary">"Close the week"</button>
        </footer>
      </form>
    </dialog.AlertDialog>
  }
}

view Outcome(closed: ClosedWeek) {
  (headline, detail) = wording.finding(verdict.for_week(closed.week, closed.allowance), closed.week)

  <div class="last-word">
    <h3>{headline}</h3>
    <p>{detail}</p>
    if drafts.notice is some(notice) { <p class="warning">{notice}</p> }
  </div>
}

view Carried(closed: ClosedWeek) {
  live pieces = closing.next_week(closed).pieces

  <div class="carried">
    if @pieces.is_empty() {
      <p>"Nothing is in the cold room, so nothing will be carried."</p>
    } else {
      <h3>"To be carried into the new week"</h3>
      <ul>
        for id, piece in @pieces {
          <li>
            <span class="letter">{letter(id)}</span>
            <span>"{piece.primal else ""} " <small class="muted">{piece.label}</small></span>
            <span class="figure">{kg(piece.weight)}</span>
          </li>
        }
      </ul>
      <p>"Check these weights, since they can't be corrected in the new week."</p>
    }
  </div>
}
