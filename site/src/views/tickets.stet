// The cutting tickets: a ruled box for each piece, with its unexplained weight at the foot.

import locale
import widgets/toasts
import ../desk
import ../rules/meat { Origin, Part, PieceId, letter }
import ../rules/tickets { Ticket }
import ../rules/verdict { Standing }
import ../rules/week { Waste }
import ../rules/weight { Grams, Weight, kg, kilos, percent }
import ../rules/wording
import ../shown
import ./controls { RemoveButton }
import ./new_part { NewPartDialog }
import ./weight_field { RequiredWeightField, WeightField }

table stamp(standing: Standing, is_delivered: Bool) -> Str {
  :overdrawn  | true  => "More than delivered"
  :overdrawn  | false => "More than brought forward"
  :unfinished | _     => "Not finished"
  :high       | _     => "Over allowance"
  :fine       | _     => "Within allowance"
}

fn came_from(origin: Origin) -> Text {
  week = if origin.title.is_empty() { "an untitled week" } else { "“{origin.title}”" }
  "From {letter(origin.piece)} of {week}, closed {locale.date(origin.closed_on)}"
}

pub view Tickets() {
  if shown.week.pieces.is_empty() and not shown.is_closed {
    <p class="empty">"Each piece gets a ticket here once you've pasted the docket."</p>
  }
  <UnplacedTrays/>
  <div class="tickets">
    for ticket in tickets.for_week(shown.week) key ticket.id { <TicketBox ticket={ticket}/> }
  </div>
  <p class="signing print-only">
    <span>"Cut by"</span><span>"Checked by"</span><span>"Date"</span>
  </p>
  <NewPartDialog/>
}

view UnplacedTrays() {
  live waiting = shown.week.trays.filter((_, tray) => tray.unplaced() > 0)

  if not @waiting.is_empty() {
    <p class="unplaced">
      <strong>"On no ticket yet: "</strong>
      {@waiting
        .map((id, tray) => "{wording.tray_name(shown.week, id)} {kg(tray.unplaced())}")
        .join(", ")}
    </p>
  }
}

view TicketBox(ticket: Ticket) {
  live standing = verdict.standing(shown.week, ticket, shown.allowance)
  live is_delivered = ticket.piece.origin is none

  <article
    class="ticket {@standing.name}"
    id="ticket-{ticket.id}"
    aria-label="Ticket {letter(ticket.id)}"
  >
    <header>
      <span class="letter">{letter(ticket.id)}</span>
      <hgroup>
        <h3>{ticket.piece.primal else "Unknown primal"}</h3>
        <p>{ticket.piece.label}</p>
        if ticket.piece.origin is some(origin) { <p class="origin">{came_from(origin)}</p> }
      </hgroup>
    </header>
    <dl>
      <Row class="delivered" grams={ticket.piece.weight}>
        if @is_delivered { "Delivered, kg" } else { "Brought forward, kg" }
      </Row>
      for line in ticket.lines {
        <Row class="cut" grams={line.beef}>
          <span class="tray figure">"{line.tray + 1} "</span>
          <span>
            {line.label} if line.is_share { <em>" (share)"</em> }
            if line.percent < 100 {
              <small class="beef">"{line.percent}% of {kilos(line.weight)}"</small>
            }
          </span>
        </Row>
      }
      if ticket.piece.uncut is none {
        <Row class="cuts" grams={ticket.cuts}>"Cuts"</Row>
        <WasteRow piece={ticket.id} waste={:bone} name="Bone" grams={ticket.piece.bone}/>
        <WasteRow piece={ticket.id} waste={:fat} name="Fat" grams={ticket.piece.fat}/>
      } else {
        <UncutRow piece={ticket.id} grams={ticket.cold_room}/>
      }
      // The rows are new once one has gone, so a double click on Remove doesn't take the next too.
      for at, part in ticket.piece.parts key (at, ticket.piece.parts.size) {
        <PartRow piece={ticket.id} at={at} part={part}/>
      }
      if not shown.is_closed { <ColdRoomTools ticket={ticket}/> }
      <Row class="unexplained" grams={ticket.unexplained}>"Unexplained"</Row>
    </dl>
    <footer>
      <strong class="stamp">{stamp(@standing, @is_delivered)}</strong>
      <span class="figure">{percent(ticket.unexplained, ticket.piece.weight)}</span>
    </footer>
  </article>
}

view Row(grams: Int, children: view(), ...div) {
  <div ...><dt>children()</dt><dd class="figure">{kilos(grams)}</dd></div>
}

view WasteRow(piece: PieceId, waste: Waste, name: Str, grams: Int?) {
  <div class="waste">
    <dt>{name}</dt>
    <dd>
      <WeightField
        grams={grams}
        label="{name} from {letter(piece)}"
        on.weigh={desk.change(week => week.weigh_waste(piece, waste, value))}
      />
    </dd>
  </div>
}

view PartRow(piece: PieceId, at: Size, part: Part) {
  name = "part {at + 1} of {letter(piece)}"

  <div class="cold">
    <dt>
      <span>"Cold room: {part.primal}"</span>
      if not shown.is_closed {
        <span class="screen-only">
          <RemoveButton name={name} on.remove={desk.change(week => week.remove_part(piece, at))}/>
        </span>
      }
    </dt>
    <dd>
      <RequiredWeightField
        grams={part.weight}
        label="Weight of {name}"
        on.weigh={desk.change(week => week.reweigh_part(piece, at, value))}
      />
    </dd>
  </div>
}

// Emptying the field puts it back to the piece's own weight.
view UncutRow(piece: PieceId, grams: Int) {
  fn enter(entered: Grams?) {
    if entered == 0 {
      return toasts.show("It has to weigh something. If it's been cut, unmark it.", kind: :error)
    }

    desk.change(week => week.weigh_uncut(piece, Weight.of(entered else 0)))
  }

  <div class="cold">
    <dt>"Cold room: not cut yet"</dt>
    <dd>
      <WeightField grams={grams} label="What {letter(piece)} weighs now" on.weigh={enter(value)}/>
    </dd>
  </div>
}

view ColdRoomTools(ticket: Ticket) {
  <div class="cold-tools screen-only">
    <dt class="sr-only">"Cold room"</dt>
    <dd>
      <label>
        <input
          type="checkbox"
          aria-label="Not cut yet: {letter(ticket.id)}"
          checked={ticket.piece.uncut is not none}
          on.change={desk.change(week => week.mark_uncut(ticket.id, checked))}
        />
        "Not cut yet"
      </label>
      if ticket.piece.uncut is none {
        <button
          class="small"
          aria-label="Add a part to {letter(ticket.id)}"
          on.click={new_part.open(ticket.id, ticket.piece)}
        >
          "Add a part…"
        </button>
      }
    </dd>
  </div>
}
