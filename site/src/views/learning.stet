// When the butcher says what an unknown name means, the page offers to remember it.

import widgets/toasts
import ../desk
import ../rules/names
import ../rules/pasting { Paper }

pub action offer_to_remember(paper: Paper, label: Text, row: Text) {
  restart if running

  name = names.lasting_part(label)
  is_known = pasting.glossary_for(paper, desk.week.yields).look_up(label) is not none
  if is_known or name.is_empty() { return }
  if not await toasts.show_with_button("Always read “{name}” as {row}?", "Remember") { return }

  desk.change_yields(yields => match paper {
    :docket => if edit yields.primals.get(row) is some(primal) {
      add_once(edit primal.other_names, name)
    }
    :sheet => if edit yields.cuts.get(row) is some(cut) { add_once(edit cut.other_names, name) }
  })
}

fn add_once(edit other_names: List<Text>, name: Str) {
  if not other_names.has(name) { other_names.push(name) }
}
