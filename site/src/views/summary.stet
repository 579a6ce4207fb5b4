// The week at a glance: where the missing weight went, and how much of it there is.

import ../desk
import ../rules/bars { Bar }
import ../rules/meat { letter }
import ../rules/tickets
import ../rules/verdict
import ../rules/weight { kg, percent }
import ../rules/wording
import ../shown

pub view Summary() {
  live found = verdict.for_week(shown.week, shown.allowance)

  <aside class="summary" aria-label="Where the weight went">
    <div class="outcome" role="status">
      <div class="finding">
        (headline, detail) = wording.finding(@found, shown.week)
        <h2>{headline}</h2>
        <p>{detail}</p>
      </div>
      if shown.notice is some(notice) { <p class="waiting">{notice}</p> }
    </div>
    if not shown.week.pieces.is_empty() { <Chart/> }
    <Sums/>
  </aside>
}

view Chart() {
  live all = tickets.for_week(shown.week)
  live allowance = shown.allowance
  live scale = bars.scale_for(
    @all.map(it => it.unexplained) + @all.map(it => verdict.allowed_grams(it, @allowance))
  )

  <div class="chart">
    <ul aria-label="Unexplained weight in each piece">
      for ticket in @all key ticket.id {
        <li class="loss {verdict.standing(shown.week, ticket, @allowance).name}">
          <span class="letter">{letter(ticket.id)}</span>
          <span class="name">{ticket.piece.primal else ticket.piece.label}</span>
          <span class="figure">{kg(ticket.unexplained)}</span>
          <div class="track">
            <Stripe class="allowed" bar={@scale.bar(verdict.allowed_grams(ticket, @allowance))}/>
            <Stripe class="lost" bar={@scale.bar(ticket.unexplained)}/>
          </div>
          <small class="figure">{percent(ticket.unexplained, ticket.piece.weight)}</small>
        </li>
      }
    </ul>
    <p class="key">
      <span class="allowed"></span>
      if shown.is_closed {
        <span class="words">"Allowance for drip and saw"</span>
      } else {
        <label class="words" for="allowance">"Allowance for drip and saw"</label>
        <input
          id="allowance"
          class="figure screen-only"
          inputmode="decimal"
          value={@allowance}
          on.change={desk.set_allowance(value)}
        />
      }
      <span class="figure" class.print-only={not shown.is_closed}>"{@allowance}"</span>
      "%"
    </p>
  </div>
}

view Stripe(bar: Bar, ...div) {
  <div style.left="{bar.left.round_to(1)}%" style.width="{bar.width.round_to(1)}%" ...></div>
}

view Sums() {
  totals = tickets.totals(shown.week)

  <dl class="sums">
    <div><dt>"Delivered"</dt><dd class="figure">{kg(totals.delivered)}</dd></div>
    if totals.brought_forward != 0 {
      <div><dt>"Brought forward"</dt><dd class="figure">{kg(totals.brought_forward)}</dd></div>
    }
    if totals.rusk_and_water != 0 {
      <div><dt>"Rusk and water"</dt><dd class="figure">{kg(totals.rusk_and_water)}</dd></div>
    }
    <div><dt>"Less trays"</dt><dd class="figure">{kg(totals.trays)}</dd></div>
    <div><dt>"Less bone and fat"</dt><dd class="figure">{kg(totals.waste)}</dd></div>
    if totals.cold_room != 0 {
      <div><dt>"Less cold room"</dt><dd class="figure">{kg(totals.cold_room)}</dd></div>
    }
    <div><dt>"Missing"</dt><dd class="figure">{kg(totals.missing)}</dd></div>
  </dl>
}
