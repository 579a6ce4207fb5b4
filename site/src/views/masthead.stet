import icons { Icon }
import locale
import widgets/dialog
import ../desk
import ../rules/closing { ClosedWeek }
import ../shown
import ./close_week { CloseWeekDialog }
import ./steps

action start_new_week() {
  skip if running

  if desk.has_own_work and not desk.can_close {
    detail = "The sample isn't kept or carried. This clears the docket and the cutting sheet, so print the tickets first if you want a record. Your yield table stays."
    is_agreed = await dialog.confirm(
      "Start a new week?",
      detail: detail,
      accept: "Clear the form",
      is_destructive: true,
    )
    if not is_agreed { return }
  }

  // This comes after the question, since another tab may have begun a real week meanwhile.
  if desk.can_close { return close_week.open() }

  desk.start_new_week()
  steps.open(:docket)
}

pub view Masthead() {
  <header class="masthead">
    <div class="naming">
      <h1>"Cutting Room Weight Check"</h1>
      <input
        aria-label="Week and supplier"
        placeholder="Week ending, supplier, docket number"
        value={desk.form.title}
        on.change={desk.set_title(value)}
      />
    </div>
    <div class="row tools screen-only">
      <button
        class="ghost icon"
        aria-label="Undo"
        data-tip="Undo"
        disabled={not desk.can_undo}
        on.click={desk.go_back()}
      >
        <Icon name={icons.undo_2}/>
      </button>
      <button
        class="ghost icon"
        aria-label="Redo"
        data-tip="Redo"
        disabled={not desk.can_redo}
        on.click={desk.go_forward()}
      >
        <Icon name={icons.redo_2}/>
      </button>
      <button on.click={Window.print()}><Icon name={icons.printer}/>"Print tickets"</button>
      <button on.click={start_new_week()}>"New week"</button>
    </div>
  </header>
  if desk.is_unreadable {
    <p class="alert danger" role="alert">
      "The week that was saved here couldn't be read, so the sample is shown instead."
    </p>
  }
  if desk.form.is_sample { <SampleNote/> }
  <CloseWeekDialog/>
}

pub view ClosedMasthead(closed: ClosedWeek) {
  <header class="masthead">
    <div class="naming">
      <h1>"Cutting Room Weight Check"</h1>
      <p class="closed-title">{closed.name()}</p>
    </div>
    <div class="row tools screen-only">
      <button on.click={Window.print()}><Icon name={icons.printer}/>"Print tickets"</button>
      <button id="back" class="primary" on.click={shown.return_to_this_week()}>
        "Back to this week"
      </button>
    </div>
  </header>
  <p class="closed-note">
    <strong>"Closed {locale.date(closed.closed_on)}. "</strong>
    "This is a past week as it stood then, and it can't be edited."
  </p>
}

// The shared trays stay as they are, since a visitor couldn't know what went into them.
fn redo_matching() {
  desk.change(week => {
    for id, tray in copy week.trays {
      if tray.only_source() is not none { week.share_tray(id, []) }
    }
  })

  steps.open(:sheet)
}

view SampleNote() {
  <div class="row sample screen-only">
    <p>
      <strong>"This is a sample week. "</strong>
      "It checks a supplier's docket against the trays that reached the counter."
    </p>
    <button on.click={redo_matching()}>"Match it yourself"</button>
    <button class="primary" on.click={start_new_week()}>"Start my own week"</button>
  </div>
}
