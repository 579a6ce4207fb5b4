// The dialog that shares one tray, such as the mince, among several pieces.

import widgets/dialog
import widgets/toasts
import ../desk
import ../rules/meat { Share, Tray, TrayId, letter, total }
import ../rules/rusk
import ../rules/splitting { Split }
import ../rules/tickets { Ticket }
import ../rules/weight { Weight, kg, kilos }
import ../rules/wording

// A piece that the tray could be from. `before` is its unexplained weight without this tray, and
// `typed` is its share.
data Source { ticket: Ticket, before: Int, is_ticked: Bool, typed: Text }

// This is none if what's typed isn't a weight.
fn Source.grams(self) -> Int? {
  if @typed.is_blank() { 0 } else { try weight.parse(@typed) }
}

fn Source.share(self) -> Share? {
  Share { piece: @ticket.id, grams: try Weight.of(try @grams()) }
}

// What the ticket would count of this tray, if it were shared like this.
fn beef_from(ticket: Ticket, tray: Tray, shares: [Share]) -> Int {
  rusk.beef_from(ticket.id, shares, desk.week.yields.beef_percent(tray.cut))
}

fn sources_for(tray: Tray) -> List<Source> {
  possible = tickets.for_week(desk.week).filter(ticket => desk.week.can_supply(ticket.id, tray))
  possible.map(ticket => {
    grams = tray.share_of(ticket.id)
    typed = if grams > 0 { kilos(grams) } else { "" }
    Source {
      ticket,
      before: ticket.unexplained + beef_from(ticket, tray, tray.shares),
      is_ticked: grams > 0 or tray.shares.is_empty(),
      typed,
    }
  })
}

var opened: (TrayId, Tray)? = none

pub fn open(id: TrayId, tray: Tray) { @opened = (id, tray) }

// If another tab changes the tray, the shares that are being typed no longer apply to it.
task close_if_changed {
  run while @opened is some((id, tray)) and desk.week.trays.get(id) != tray

  @opened = none
}

// An AlertDialog ignores a stray click outside it, which would lose what was typed.
pub view SharingDialog() {
  if @opened is some((id, tray)) {
    <dialog.AlertDialog class="sharing" aria-label="Share a tray" on.close={@opened = none}>
      <SharingForm id={id} tray={tray}/>
    </dialog.AlertDialog>
  }
}

view SharingForm(id: TrayId, tray: Tray) {
  var sources = sources_for(tray)

  live shares = @sources.filter_map(source => source.share())
  live left = tray.weight - total(@shares)
  live unreadable = @sources.first_where(source => source.grams() is none)
  live none_ticked = @sources.all(source => not source.is_ticked)

  fn split(how: Split) {
    ticked = @sources.filter(source => source.is_ticked).map(source => source.ticket)
    var amounts = splitting.split(tray.weight, ticked.map(it => it.piece), how) catch refused {
      reason = wording.nothing_cut(desk.week, ticked[refused.at].id)
      return toasts.show(reason, kind: :error, duration: 12s)
    }

    for edit source in @sources {
      source.typed = if source.is_ticked { kilos(amounts.remove(0)) } else { "" }
    }
  }

  fn save() {
    if desk.change(week => week.share_tray(id, @shares)) { @opened = none }
  }

  <form on.submit={save()}>
    <hgroup>
      <h2>"Share tray {id + 1}"</h2>
      <p>
        "{tray.label}, {kg(tray.weight)}. Type each share, or split it among the ticked pieces."
      </p>
    </hgroup>
    <div class="row">
      <button type="button" disabled={@none_ticked} on.click={split(:by_size)}>
        "Split by size of piece"
      </button>
      <button type="button" disabled={@none_ticked} on.click={split(:equally)}>
        "Split equally"
      </button>
    </div>
    <ul>
      <li class="heads" aria-hidden="true">
        <span>"From"</span><span>"Share, kg"</span><span>"Unexplained"</span>
      </li>
      for at in 0..@sources.size {
        <SourceRow source={edit @sources[at]} beef={beef_from(@sources[at].ticket, tray, @shares)}/>
      }
    </ul>
    <p class="balance" role="status" class.danger={@left < 0 or @unreadable is not none}>
      if @unreadable is some(source) {
        "“{source.typed}” isn't a weight."
      } else {
        {balance(@left)}
      }
    </p>
    <footer>
      <button type="button" on.click={@opened = none}>"Cancel"</button>
      <button class="primary" disabled={@unreadable is not none}>"Save shares"</button>
    </footer>
  </form>
}

fn balance(left: Int) -> Text {
  if left < 0 { return "That's {kg(-left)} more than the tray weighed." }
  if left > 0 { "{kg(left)} is left to share." } else { "The whole tray is shared." }
}

view SourceRow(edit source: Source, beef: Int) {
  live after = @source.before - beef

  <li>
    <label>
      <input
        type="checkbox"
        checked={edit @source.is_ticked}
        on.change={if not checked { @source.typed = "" }}
      />
      {wording.choice(@source.ticket.id, @source.ticket.piece)}
    </label>
    <input
      class="figure"
      inputmode="decimal"
      autocomplete="off"
      aria-label="Share from {letter(@source.ticket.id)}"
      value={edit @source.typed}
      on.input={@source.is_ticked = true}
    />
    <span class="figure after" class.danger={@after < 0}>{kilos(@after)}</span>
  </li>
}
