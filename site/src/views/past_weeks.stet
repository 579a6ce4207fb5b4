// The list of closed weeks.

import fields
import locale
import time
import extra/data_table
import widgets/dialog
import ../desk
import ../rules/closing { ClosedWeek }
import ../rules/tickets
import ../rules/verdict
import ../rules/weight { kg }
import ../rules/wording
import ../shown

data Row { number: Int, title: Text, closed_on: time.Date, missing: Int, headline: Text }
pub Row is fields.Fields

const columns = [
  data_table.column("title", "Week", cell_class: "wrap"),
  data_table.column("closed_on", "Closed", width: 130),
  data_table.column("missing", "Missing", width: 130, numeric: true),
  data_table.column("headline", "Finding", cell_class: "wrap"),
  data_table.actions_column("Open or delete", width: 160),
]

fn row_for(closed: ClosedWeek) -> Row {
  Row {
    number: closed.number,
    title: closed.name(),
    closed_on: closed.closed_on,
    missing: tickets.totals(closed.week).missing,
    headline: wording.finding(verdict.for_week(closed.week, closed.allowance), closed.week).0,
  }
}

fn week_in(row: Row) -> ClosedWeek? {
  desk.form.past.first_where(closed => closed.number == row.number)?.value
}

fn open(closed: ClosedWeek) {
  shown.open(closed)
  Window.focus("back")
}

action delete(closed: ClosedWeek) {
  skip if running

  is_agreed = await dialog.confirm(
    "Delete “{closed.name()}”?",
    detail: "It was closed {locale.date(closed.closed_on)}. Its summary and tickets go, and no other week changes.",
    accept: "Delete the week",
    is_destructive: true,
  )
  if is_agreed { desk.delete_past(closed) }
}

pub view PastWeeks() {
  live rows = desk.form.past.map(closed => row_for(closed.value))
  live table = data_table.table(@rows, row => "{row.number}", columns, is_paged: false)

  if @rows.is_empty() {
    <p class="empty">"A week of your own is kept here once you close it with New week."</p>
  } else {
    <data_table.Table table={@table} label="Closed weeks" class="ledger" cell={Cell}/>
  }
}

view Cell(row: Row, field: Text) {
  match field {
    "title" => <strong class="past-title">{row.title}</strong>
    "closed_on" => <span class="past-date">{locale.date(row.closed_on)}</span>
    "missing" => <span class="figure past-missing">{kg(row.missing)}</span>
    "headline" => <span class="past-finding">{row.headline}</span>
    else => <div class="row" style.flex-wrap="nowrap">
      <button
        class="small"
        aria-label="Open {row.title}"
        on.click={if week_in(row) is some(closed) { open(closed) }}
      >
        "Open"
      </button>
      <button
        class="small"
        aria-label="Delete {row.title}"
        on.click={if week_in(row) is some(closed) { delete(closed) }}
      >
        "Delete"
      </button>
    </div>
  }
}
