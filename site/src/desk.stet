// The form that's being worked on. Every change to it goes through here, is saved at once, and can
// be undone.

import json { Json }
import locale
import storage
import extra/undo { History }
import widgets/toasts
import ./drafts
import ./rules/closing { ClosedWeek }
import ./rules/revising
import ./rules/sample
import ./rules/verdict { Allowance }
import ./rules/week { Refusal, Week }
import ./rules/wording
import ./rules/yields { Yields }

// The past weeks, newest first, are part of the form so that a closing is saved whole or not at
// all, and is one step to undo. They're frozen so that the steps share them.
pub data Form {
  title: Text,
  allowance: Allowance,
  week: Week,
  is_sample: Bool,
  past: List<Frozen<ClosedWeek>> = [],
}

Form is Json

const sample_form = Form {
  title: sample.title,
  allowance: 2.0,
  week: sample.finished(),
  is_sample: true,
}

var history = History<Form>.new(max_steps: 200)

// Undo would wipe out another tab's work, so a change from there ends the history.
live saved =
  storage.slot("cutting-room", sample_form, area: :unsent, on.outside_change: @history.clear())

pub live form = @saved.value
pub live week = @form.week
pub live is_unreadable = @saved.is_unreadable
pub live can_undo = @history.can_undo()
pub live can_redo = @history.can_redo()
live is_empty = @week.pieces.is_empty() and @week.trays.is_empty()
pub live has_own_work = @week != sample_form.week and not @is_empty
pub live can_close = not @form.is_sample and not @is_empty

// A change that's refused is explained, and returns false.
pub fn change(make_change: fn(edit Week) fails Refusal) -> ignorable Bool {
  var changed = copy @week
  make_change(edit changed) catch refusal {
    toasts.show(wording.refusal(refusal, @week), kind: :error, duration: 12s)
    return false
  }

  keep(Form { ..@form, week: changed })
  true
}

pub fn change_yields(make_change: fn(edit Yields)) {
  var yields = copy @week.yields
  make_change(edit yields)
  change(it => revising.revise(edit it, yields))
}

pub fn set_allowance(allowance: Allowance) { keep(Form { ..@form, allowance }) }

pub fn set_title(title: Str) { keep(Form { ..@form, title: title.trim() }) }

// The yield table and the allowance belong to the shop, so they carry over.
pub fn start_new_week() {
  keep(Form { ..@form, title: "", week: Week(@week.yields), is_sample: false })
}

// The week as it would be kept, if it were closed now.
pub fn as_closed() -> ClosedWeek {
  ClosedWeek {
    number: (@form.past.first()?.number else 0) + 1,
    title: @form.title,
    closed_on: locale.local_date(Clock.now()) else panic("the browser knows its own time zone"),
    allowance: @form.allowance,
    week: @week,
    notice: drafts.notice,
  }
}

pub fn close_week() {
  closed = as_closed()
  past = [Frozen.of(closed)] + @form.past
  keep(Form { ..@form, title: "", week: closing.next_week(closed), past })
}

pub fn delete_past(closed: ClosedWeek) {
  keep(Form { ..@form, past: @form.past.filter(other => other.value != closed) })
}

pub fn go_back() {
  var shown = copy @form
  if @history.undo(edit shown) { @saved.set(shown) }
}

pub fn go_forward() {
  var shown = copy @form
  if @history.redo(edit shown) { @saved.set(shown) }
}

fn keep(next: Form) {
  if next == @form { return }
  @history.record(@form)
  @saved.set(next)
}
