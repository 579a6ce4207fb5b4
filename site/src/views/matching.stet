// The controls that confirm a proposal, or match a tray by hand.

import icons { Icon }
import widgets/menus
import ../desk
import ../rules/meat { PieceId, Tray, TrayId, letter }
import ../rules/proposals { Proposal }
import ../rules/weight { kg }
import ../rules/wording
import ./sharing
import ./steps

live proposed = proposals.for_week(desk.week)

fn confirm(matches: [(TrayId, PieceId)]) {
  desk.change(week => proposals.confirm(edit week, matches))
}

// Both buttons keep their places and widths, so that a double click on one can't land on the other.
pub view ConfirmButtons() {
  live sure = proposals.matches(@proposed, true)
  live guesses = proposals.matches(@proposed, false)

  if desk.week.trays.all((_, tray) => tray.unplaced() == 0) {
    <button on.click={steps.open(:tickets)}>
      "On to the tickets"<Icon name={icons.arrow_right}/>
    </button>
  } else {
    <button class="primary sure" disabled={@sure.is_empty()} on.click={confirm(@sure)}>
      "Confirm {@sure.size.with_noun("sure match", "sure matches")}"
    </button>
    <button class="guesses" disabled={@guesses.is_empty()} on.click={confirm(@guesses)}>
      "Accept {@guesses.size.with_noun("guess", "guesses")}"
    </button>
  }
}

pub view Source(id: TrayId, tray: Tray) {
  live proposal = @proposed.get(id)

  <div class="source" class.placed={tray.unplaced() == 0}>
    <SourceMenu id={id} tray={tray} shown={source_words(tray, @proposal)}/>
    if @proposal is some(:from(piece, _)) {
      <button class="small" aria-label="Confirm tray {id + 1}" on.click={confirm([(id, piece)])}>
        "Confirm"
      </button>
    } else if tray.unplaced() == 0 {
      <span class="tick"><Icon name={icons.check}/><span class="sr-only">"Placed"</span></span>
    } else if @proposal is none | some(:share_it) {
      <button class="small" aria-label="Share tray {id + 1}" on.click={sharing.open(id, tray)}>
        "Share…"
      </button>
    }
    if tray.unplaced() > 0 {
      <small class="note" class.doubtful={not is_sure(@proposal)}>{note(tray, @proposal)}</small>
    }
  </div>
}

// A piece that can't yield the cut can still be picked, so that the butcher hears why it's refused.
view SourceMenu(id: TrayId, tray: Tray, shown: Str) {
  <menus.Menu class="picker" popup_label="Where tray {id + 1} came from" id="source-{id + 1}">
    view label() {
      <span class="sr-only">"Source of tray {id + 1}: "</span>
      <span class="shown">{shown}</span>
      <Icon name={icons.chevron_down}/>
    }
    for piece_id, piece in desk.week.pieces {
      name = wording.choice(piece_id, piece)
      <menus.RadioItem
        checked={tray.only_source() == piece_id}
        on.click={confirm([(id, piece_id)])}
      >
        if desk.week.can_supply(piece_id, tray) {
          <strong>{name}</strong>
        } else if piece.uncut is not none {
          <span class="muted">"{name} (not cut yet)"</span>
        } else {
          <span class="muted">"{name} (can't yield it)"</span>
        }
      </menus.RadioItem>
    }
    if desk.week.pieces.is_empty() {
      <menus.MenuItem on.click={steps.open(:docket)}>"Paste the docket first"</menus.MenuItem>
    }
    if proposals.sources(desk.week, tray).size > 1 {
      <menus.MenuItem on.click={sharing.open(id, tray)}>"Share among several…"</menus.MenuItem>
    }
    if not tray.shares.is_empty() {
      <menus.MenuItem on.click={desk.change(week => week.share_tray(id, []))}>
        "Unmatch"
      </menus.MenuItem>
    }
  </menus.Menu>
}

fn source_words(tray: Tray, proposal: Proposal?) -> Text {
  if proposal is some(:from(piece, _)) { return "{piece_words(piece)}?" }

  match tray.shares {
    [] => "Not matched"
    [share] => piece_words(share.piece)
    else => tray.shares.map(share => letter(share.piece)).join(" + ")
  }
}

fn piece_words(piece: PieceId) -> Text {
  "{letter(piece)} · {desk.week.pieces.get(piece)?.primal else ""}"
}

fn is_sure(proposal: Proposal?) -> Bool { proposal is some(:from(_, reason)) and reason.is_sure }

fn has_uncut_source(tray: Tray) -> Bool {
  cut = tray.cut else return false
  desk.week.pieces.any(
    (_, piece) => piece.uncut is not none
      and piece.primal is some(primal)
      and desk.week.yields.allows(primal, cut)
  )
}

fn note(tray: Tray, proposal: Proposal?) -> Text {
  match proposal {
    some(:from(_, reason)) => reason.words
    some(:share_it) => "made from trim, so yours to share"
    some(:unknown_cut) => "choose its cut first"
    some(:no_source) if has_uncut_source(tray) => "only a piece that's not cut yet yields it"
    some(:no_source) => "nothing on the docket yields it"
    none => "{kg(tray.unplaced())} still to place"
  }
}
