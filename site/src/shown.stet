// The week whose summary and tickets are on the page: this one, or a closed one that's being read.

import ./desk
import ./drafts
import ./rules/closing { ClosedWeek }

pub var closed: ClosedWeek? = none

pub live is_closed = @closed is not none
pub live week = @closed?.week else desk.week
pub live allowance = @closed?.allowance else desk.form.allowance
pub live notice = if @closed is some(closed) { closed.notice } else { drafts.notice }

pub fn open(past: ClosedWeek) { @closed = past }

pub fn return_to_this_week() { @closed = none }

// Another tab may delete the week, or undo its closing.
task leave_if_gone {
  run while @closed is some(closed) and not desk.form.past.any(kept => kept.value == closed)

  @closed = none
}
