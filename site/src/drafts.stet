// What's in the two paste boxes. It's saved apart from the form, so Undo and a new week leave it.

import storage
import ./rules/pasting { Paper }
import ./rules/wording

// A line that's waiting here would look like missing meat if a reload lost it.
live docket = storage.slot("cutting-room-docket", Text(), area: :unsent)
live sheet = storage.slot("cutting-room-sheet", Text(), area: :unsent)

pub live notice = wording.waiting_lines(@docket.value, @sheet.value)

pub fn text(paper: Paper) -> Text {
  match paper {
    :docket => @docket.value
    :sheet => @sheet.value
  }
}

pub fn set(paper: Paper, pasted: Text) {
  match paper {
    :docket => @docket.set(pasted)
    :sheet => @sheet.set(pasted)
  }
}
