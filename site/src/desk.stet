// The form that's being worked on. Every change to it goes through here, and is saved at once.

import json { Json }
import storage
import widgets/toasts
import ./rules/sample
import ./rules/verdict { Allowance }
import ./rules/week { Refusal, Week }
import ./rules/wording

pub data Form { title: Text, allowance: Allowance, week: Week, is_sample: Bool }
Form is Json

const sample_form = Form {
  title: sample.title,
  allowance: 2.0,
  week: sample.finished(),
  is_sample: true,
}

live saved = storage.slot("cutting-room", sample_form, area: :unsent)

pub live form = @saved.value
pub live week = @form.week

// A change that's refused is explained, and returns false.
pub fn change(make_change: pure fn(edit Week) fails Refusal) -> ignorable Bool {
  @saved.change(it => make_change(edit it.week)) catch refusal {
    toasts.show(wording.refusal(refusal, @week), kind: :error, duration: 12s)
    return false
  }

  true
}

pub fn set_allowance(allowance: Allowance) { @saved.change(it => it.allowance = allowance) }
