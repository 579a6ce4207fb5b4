// Proposes where each unmatched tray came from. A proposal counts for nothing until it's confirmed,
// and then it goes through the same check as a match that's made by hand.

import ./meat { PieceId, Tray, TrayId }
import ./tickets
import ./week { Week }

pub table Reason | is_sure: Bool | words: Str {
  only_source    | true          | "the only piece that yields it"
  same_lot       | true          | "same lot number"
  other_lot      | false         | "a guess, as the lot number differs"
  line_above     | false         | "a guess, from the tray above"
  most_left      | false         | "a guess, as it has the most left"
}

pub type Proposal = from(piece: PieceId, reason: Reason) | share_it | unknown_cut | no_source

pub fn for_week(week: Week) -> Map<TrayId, Proposal> {
  var left = Map.of(tickets.for_week(week), ticket => (ticket.id, ticket.unexplained))
  var proposals = Map<TrayId, Proposal>()

  // The plain cases go first, so that the guesses know how much of each piece is left.
  for id, tray in week.trays {
    if not tray.shares.is_empty() { continue }
    proposal = without_guessing(week, tray) else continue
    if proposal is :from(piece, _) { left[piece] -= tray.weight }
    proposals[id] = proposal
  }

  var above: PieceId? = none
  for id, tray in week.trays {
    if tray.shares.is_empty() and not proposals.has(id) {
      (piece, reason) = guess(week, tray, above, left)
      left[piece] -= tray.weight
      proposals[id] = :from(piece, reason)
    }

    above = if proposals.get(id) is some(:from(piece, _)) { piece } else { tray.only_source() }
  }

  proposals
}

// Picks out the sure matches, or else the guesses.
pub fn matches(proposals: Map<TrayId, Proposal>, are_sure: Bool) -> List<(TrayId, PieceId)> {
  proposals.filter_map((tray, proposal) => match proposal {
    :from(piece, reason) if reason.is_sure == are_sure => some((tray, piece))
    else => none
  })
}

pub fn sources(week: Week, tray: Tray) -> List<PieceId> {
  week.pieces.keys().filter(piece => week.can_supply(piece, tray))
}

fn without_guessing(week: Week, tray: Tray) -> Proposal? {
  possible = sources(week, tray)
  cut = tray.cut else return :unknown_cut
  if possible.is_empty() { return :no_source }
  if sources_in_lot(week, tray) is [piece] { return :from(piece, :same_lot) }
  if possible is [piece] and lots_in(tray.label).is_empty() { return :from(piece, :only_source) }
  if possible.size > 1 and week.yields.is_from_trim(cut) { return :share_it }
  none
}

// A sheet is written as the meat is cut, so neighboring trays tend to come from one piece.
fn guess(week: Week, tray: Tray, above: PieceId?, left: Map<PieceId, Int>) -> (PieceId, Reason) {
  in_lot = sources_in_lot(week, tray)
  possible = if in_lot.is_empty() { sources(week, tray) } else { copy in_lot }
  roomiest =
    possible.max_by(piece => left[piece]) else panic("a tray with no source needs no guess")

  if in_lot.is_empty() and not lots_in(tray.label).is_empty() { return (roomiest, :other_lot) }
  if above is some(piece) and possible.has(piece) and left[piece] >= tray.weight {
    return (piece, :line_above)
  }

  (roomiest, :most_left)
}

fn sources_in_lot(week: Week, tray: Tray) -> List<PieceId> {
  lots = lots_in(tray.label)
  sources(week, tray).filter(piece => lots_in(week.pieces[piece].label).any(lot => lots.has(lot)))
}

const lot_words: List<Text> = ["#", "lot", "tag", "batch"]
const joining_marks = ascii_set("-.")

// Taken for a lot, one of these would make "lot number 7" a sure match for "lot number 8".
const filler_words: List<Text> = ["no", "nr", "num", "number", "code", "ref", "id"]

// A lot number follows "#", "lot", "tag" or "batch", or else it's four or more digits.
fn lots_in(label: Str) -> List<Text> {
  spaced = label.lower_ascii().replace("#", " # ")
  var lots = List<Text>(), is_announced = false
  for word in spaced.words() {
    // The number may touch the word before it, as in "lot7" or "lot no.7".
    digits_at = word.bytes.find_where(byte => byte.is_digit()) else word.size
    (letters, number) = (word[..digits_at].trim_chars(joining_marks), word[digits_at..])
    announces = lot_words.has(letters) or (is_announced and filler_words.has(letters))
    is_long_number = word.size >= 4 and word.bytes.all(byte => byte.is_digit())

    if announces and not number.is_empty() { lots.push(number) }
    if (is_announced and not announces) or is_long_number { lots.push(word) }
    is_announced = announces and number.is_empty()
  }

  lots
}
