// The form that's being worked on. Every change to it goes through here, is saved at once, and can
// be undone.

import json { Json }
import storage
import extra/undo { History }
import widgets/toasts
import ./rules/revising
import ./rules/sample
import ./rules/verdict { Allowance }
import ./rules/week { Refusal, Week }
import ./rules/wording
import ./rules/yields { Yields }

pub data Form { title: Text, allowance: Allowance, week: Week, is_sample: Bool }
Form is Json

const sample_form = Form {
  title: sample.title,
  allowance: 2.0,
  week: sample.finished(),
  is_sample: true,
}

var history = History<Form>.new(max_steps: 200)

// Undo would wipe out another tab's work, so a change from there ends the history.
live saved =
  storage.slot("cutting-room", sample_form, area: :unsent, on.outside_change: @history.clear())

pub live form = @saved.value
pub live week = @form.week
pub live is_unreadable = @saved.is_unreadable
pub live can_undo = @history.can_undo()
pub live can_redo = @history.can_redo()
pub live has_own_work = @week != sample_form.week and @week.pieces.size + @week.trays.size > 0

// A change that's refused is explained, and returns false.
pub fn change(make_change: fn(edit Week) fails Refusal) -> ignorable Bool {
  var changed = copy @week
  make_change(edit changed) catch refusal {
    toasts.show(wording.refusal(refusal, @week), kind: :error, duration: 12s)
    return false
  }

  keep(Form { ..@form, week: changed })
  true
}

pub fn change_yields(make_change: fn(edit Yields)) {
  var yields = copy @week.yields
  make_change(edit yields)
  change(it => revising.revise(edit it, yields))
}

pub fn set_allowance(allowance: Allowance) { keep(Form { ..@form, allowance }) }

pub fn set_title(title: Str) { keep(Form { ..@form, title: title.trim() }) }

// The yield table and the allowance belong to the shop, so they carry over.
pub fn start_new_week() {
  keep(Form { ..@form, title: "", week: Week(@week.yields), is_sample: false })
}

pub fn go_back() {
  var shown = copy @form
  if @history.undo(edit shown) { @saved.set(shown) }
}

pub fn go_forward() {
  var shown = copy @form
  if @history.redo(edit shown) { @saved.set(shown) }
}

fn keep(next: Form) {
  if next == @form { return }
  @history.record(@form)
  @saved.set(next)
}
