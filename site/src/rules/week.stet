// One week's work. Only the methods here can change it, and each keeps the type's claims.

import json { Json }
import ./meat { Part, Piece, PieceId, Share, Tray, TrayId, Uncut, total }
import ./weight { Grams, Weight }
import ./yields { Yields }

pub type Week {
  pub readonly yields: Yields,
  pub readonly pieces: Map<PieceId, Piece> = Map(),
  pub readonly trays: Map<TrayId, Tray> = Map(),
  next_piece: PieceId = 0,
  next_tray: TrayId = 0,
}
  // A tray's shares never exceed what it weighed.
  claim every _, tray in @trays { tray.shares.sum(share => share.grams) <= tray.weight }
  claim are_possible(@yields, @pieces, @trays)
  claim every _, piece in @pieces { impossible_part(@yields, piece) is none }
  claim every _, piece in @pieces {
    piece.uncut is none or (is_known(@yields, piece.primal) and is_whole(piece))
  }
  claim every id, _ in @pieces { id < @next_piece }
  claim every id, _ in @trays { id < @next_tray }

pub Week is Json

// Every share is of a piece that's on the docket, that's being cut, and that can yield the tray's
// cut.
fn are_possible(yields: Yields, pieces: Map<PieceId, Piece>, trays: Map<TrayId, Tray>) -> Bool {
  trays.all((_, tray) => tray.shares.all(share => is_possible(yields, pieces, share.piece, tray)))
}

fn is_possible(yields: Yields, pieces: Map<PieceId, Piece>, id: PieceId, tray: Tray) -> Bool {
  pieces.get(id) is some(piece)
    and piece.uncut is none
    and piece.primal is some(primal)
    and tray.cut is some(cut)
    and yields.allows(primal, cut)
}

// This spells out the table's meaning, so that the corrections' claims don't just trust `allows`.
spec fn can_yield(yields: Yields, primal: Text?, cut: Text?) -> Bool {
  primal is some(source)
    and cut is some(wanted)
    and yields.cuts.has(wanted)
    and yields.primals.get(source) is some(row)
    and row.cuts.has(wanted)
}

fn is_known(yields: Yields, primal: Text?) -> Bool {
  primal is some(name) and yields.primals.has(name)
}

fn is_whole(piece: Piece) -> Bool {
  piece.parts.is_empty() and (piece.bone else 0) == 0 and (piece.fat else 0) == 0
}

fn impossible_part(yields: Yields, piece: Piece) -> Part? {
  piece.parts.first_where(part => not can_be_part(yields, piece, part.primal))
}

fn can_be_part(yields: Yields, piece: Piece, primal: Str) -> Bool {
  piece.primal is some(whole) and yields.allows_part(whole, primal)
}

// This spells out the rule for a part, so that the claims don't just trust `allows_part`.
spec fn can_leave(yields: Yields, primal: Text?, part: Text) -> Bool {
  primal is some(whole)
    and yields.primals.has(whole)
    and yields.primals.has(part)
    and (part == whole or every cut, about in yields.cuts {
      about.is_from_trim or not can_yield(yields, part, cut) or can_yield(yields, whole, cut)
    })
}

// What the piece has in the cold room would be allowed by this table, if it were this primal.
spec fn keeps_cold_room(yields: Yields, primal: Text?, piece: Piece) -> Bool {
  every part in piece.parts { can_leave(yields, primal, part.primal) }
    and (piece.uncut is none or (primal is some(name) and yields.primals.has(name)))
}

pub type Refusal =
  | cannot_yield(piece: PieceId, tray: TrayId)
  | breaks_match(piece: PieceId, tray: TrayId)
  | over_shared(shared: Int, weight: Int)
  | not_a_part(piece: PieceId, primal: Text)
  | breaks_part(piece: PieceId, primal: Text)
  | not_cut_yet(piece: PieceId)
  | already_cut(piece: PieceId)
  | needs_primal(piece: PieceId)
  | breaks_mark(piece: PieceId)
  | brought_forward(piece: PieceId)
  // The piece or the tray has been removed, as it may have been in another tab.
  | gone

// The tray `id` is now `tray`, and all else is as it was, down to the order of the sheet.
spec fn only_tray_changed(before: Week, after: Week, id: TrayId, tray: Tray) -> Bool {
  after.trays.get(id) == tray
    and after.trays.keys() == before.trays.keys()
    and every other: TrayId {
      other == id or after.trays.get(other) == before.trays.get(other)
    }
    and identical(after.pieces, before.pieces)
    and identical(after.yields, before.yields)
}

// The same, for the piece `id`.
spec fn only_piece_changed(before: Week, after: Week, id: PieceId, piece: Piece) -> Bool {
  after.pieces.get(id) == piece
    and after.pieces.keys() == before.pieces.keys()
    and every other: PieceId {
      other == id or after.pieces.get(other) == before.pieces.get(other)
    }
    and identical(after.trays, before.trays)
    and identical(after.yields, before.yields)
}

pub fn Week.new(take yields: Yields) -> Week { Week { yields } }

pub fn Week.starting_with(take yields: Yields, pieces: [Piece]) -> Week {
  require every piece in pieces { piece.parts.is_empty() and piece.uncut is none }
  claim result.pieces.values() == pieces and result.pieces.keys() == range_list(0, pieces.size)
  claim result.trays.is_empty() and identical(result.yields, old yields)

  var week = Week(yields)
  for piece in pieces { week.add_piece(piece) }
  week
}

pub fn Week.can_supply(self, id: PieceId, tray: Tray) -> Bool {
  // This spells out the table's meaning, so that the other claims don't just trust the helper.
  claim result == any primal, row in @yields.primals {
    @pieces.get(id) is some(piece)
      and piece.uncut is none
      and piece.primal == primal
      and any cut in row.cuts { tray.cut == cut and @yields.cuts.has(cut) }
  }

  is_possible(@yields, @pieces, id, tray)
}

pub fn Week.add_piece(edit self, take piece: Piece) {
  require piece.parts.is_empty() and piece.uncut is none
  claim @pieces.size == old @pieces.size + 1
  claim every id, other in old @pieces { @pieces.get(id) == other }
  claim @pieces.values() == (old @pieces).values() + [old piece]
  claim identical(@trays, old @trays) and identical(@yields, old @yields)

  @pieces[@next_piece] = piece
  @next_piece += 1
}

pub fn Week.add_tray(edit self, label: Str, cut: Text?, weight: Weight) {
  claim @trays.size == old @trays.size + 1
  claim every id, other in old @trays { @trays.get(id) == other }
  claim @trays.values() == (old @trays).values() + [Tray { label, cut, weight, shares: [] }]
  claim identical(@pieces, old @pieces) and identical(@yields, old @yields)

  @trays[@next_tray] = Tray { label, cut, weight }
  @next_tray += 1
}

// Says where a tray came from, in place of whatever was said before.
pub fn Week.share_tray(edit self, id: TrayId, shares: [Share]) {
  claim succeeds
    == ((old @trays).get(id) is some(tray)
      and total(shares) <= tray.weight
      and shares.all(share => (old self).can_supply(share.piece, tray)))
  claim if fails { identical(self, old self) }
  claim if succeeds {
    only_tray_changed(old self, self, id, Tray { ..old @trays[id], shares })
  }

  tray = @trays.get(id) else fail Refusal.gone
  if shares.first_where(share => not @can_supply(share.piece, tray)) is some(wrong) {
    fail Refusal.cannot_yield(wrong.piece, id)
  }

  if total(shares) > tray.weight { fail Refusal.over_shared(total(shares), tray.weight) }

  @trays[id] = Tray { ..tray, shares }
}

// Puts a whole tray down to one piece.
pub fn Week.match_tray(edit self, id: TrayId, piece: PieceId) {
  claim succeeds == ((old @trays).get(id) is some(tray) and (old self).can_supply(piece, tray))
  claim if fails { identical(self, old self) }
  claim if succeeds and (old @trays).get(id) is some(tray) {
    whole = Share { piece, grams: tray.weight }
    only_tray_changed(old self, self, id, Tray { ..tray, shares: [whole] })
  }

  grams = @trays.get(id)?.weight else fail Refusal.gone
  @share_tray(id, [Share { piece, grams }])
}

pub type Waste = bone | fat

pub fn Week.weigh_waste(edit self, id: PieceId, waste: Waste, grams: Grams?) {
  claim succeeds == ((old @pieces).get(id) is some(piece) and piece.uncut is none)
  claim if fails { identical(self, old self) }
  claim if succeeds and (old @pieces).get(id) is some(piece) {
    weighed = if waste == :bone {
      Piece { ..piece, bone: grams }
    } else {
      Piece { ..piece, fat: grams }
    }

    only_piece_changed(old self, self, id, weighed)
  }

  edit piece = @pieces.get(id) else fail Refusal.gone
  if piece.uncut is not none { fail Refusal.not_cut_yet(id) }
  match waste {
    :bone => piece.bone = grams
    :fat => piece.fat = grams
  }
}

// What's brought forward has to go on agreeing with the closed week's cold room.
pub fn Week.reweigh_piece(edit self, id: PieceId, weight: Weight) {
  claim succeeds == ((old @pieces).get(id) is some(piece) and piece.origin is none)
  claim if fails { identical(self, old self) }
  claim if succeeds {
    only_piece_changed(old self, self, id, Piece { ..old @pieces[id], weight })
  }

  edit piece = @pieces.get(id) else fail Refusal.gone
  if piece.origin is not none { fail Refusal.brought_forward(id) }
  piece.weight = weight
}

pub fn Week.add_part(edit self, id: PieceId, part: Part) {
  claim succeeds
    == ((old @pieces).get(id) is some(piece)
      and piece.uncut is none
      and can_leave(old @yields, piece.primal, part.primal))
  claim if fails { identical(self, old self) }
  claim if succeeds and (old @pieces).get(id) is some(piece) {
    only_piece_changed(old self, self, id, Piece { ..piece, parts: piece.parts + [part] })
  }

  edit piece = @pieces.get(id) else fail Refusal.gone
  if piece.uncut is not none { fail Refusal.not_cut_yet(id) }
  if not can_be_part(@yields, piece, part.primal) { fail Refusal.not_a_part(id, part.primal) }
  piece.parts.push(part)
}

// A part is known by its place on the ticket.
pub fn Week.reweigh_part(edit self, id: PieceId, at: Size, weight: Weight) {
  claim succeeds == ((old @pieces).get(id) is some(piece) and at < piece.parts.size)
  claim if fails { identical(self, old self) }
  claim if succeeds and (old @pieces).get(id) is some(piece) {
    parts = piece.parts[..at] + [Part { ..piece.parts[at], weight }] + piece.parts[at + 1..]
    only_piece_changed(old self, self, id, Piece { ..piece, parts })
  }

  edit piece = @pieces.get(id) else fail Refusal.gone
  edit part = piece.parts.get(at) else fail Refusal.gone
  part.weight = weight
}

pub fn Week.remove_part(edit self, id: PieceId, at: Size) {
  claim succeeds == ((old @pieces).get(id) is some(piece) and at < piece.parts.size)
  claim if fails { identical(self, old self) }
  claim if succeeds and (old @pieces).get(id) is some(piece) {
    parts = piece.parts[..at] + piece.parts[at + 1..]
    only_piece_changed(old self, self, id, Piece { ..piece, parts })
  }

  edit piece = @pieces.get(id) else fail Refusal.gone
  if at >= piece.parts.size { fail Refusal.gone }
  piece.parts.remove(at)
}

// Marks a piece as not cut yet, or takes the mark off, along with any weight that was typed for it.
pub fn Week.mark_uncut(edit self, id: PieceId, is_uncut: Bool) {
  spec can_be_marked = (old @pieces).get(id) is some(piece)
    and piece.primal is some(primal)
    and (old @yields).primals.has(primal)
    and piece.parts.is_empty()
    and piece.bone is none | some(0)
    and piece.fat is none | some(0)
    and every _, tray in old @trays {
      every share in tray.shares { share.piece != id }
    }

  claim succeeds == if is_uncut { can_be_marked } else { (old @pieces).has(id) }
  claim if fails { identical(self, old self) }
  claim if succeeds and (old @pieces).get(id) is some(piece) {
    uncut = if is_uncut { some(piece.uncut else Uncut { weighs_now: none }) } else { none }
    only_piece_changed(old self, self, id, Piece { ..piece, uncut })
  }

  edit piece = @pieces.get(id) else fail Refusal.gone
  if not is_uncut {
    piece.uncut = none
    return
  }

  has_share = @trays.any((_, tray) => tray.shares.any(share => share.piece == id))
  if not is_known(@yields, piece.primal) { fail Refusal.needs_primal(id) }
  if has_share or not is_whole(piece) { fail Refusal.already_cut(id) }
  if piece.uncut is none { piece.uncut = Uncut {} }
}

pub fn Week.weigh_uncut(edit self, id: PieceId, weighs_now: Weight?) {
  claim succeeds == ((old @pieces).get(id) is some(piece) and piece.uncut is not none)
  claim if fails { identical(self, old self) }
  claim if succeeds {
    only_piece_changed(old self, self, id, Piece { ..old @pieces[id], uncut: Uncut { weighs_now } })
  }

  edit piece = @pieces.get(id) else fail Refusal.gone
  if piece.uncut is none { fail Refusal.gone }
  piece.uncut = Uncut { weighs_now }
}

// A tray that came from one piece still does. One that's shared keeps its shares, since only the
// butcher knows which of them was wrong.
pub fn Week.reweigh_tray(edit self, id: TrayId, weight: Weight) {
  claim succeeds
    == ((old @trays).get(id) is some(tray)
      and (tray.only_source() is not none or total(tray.shares) <= weight))
  claim if fails { identical(self, old self) }
  claim if succeeds and (old @trays).get(id) is some(tray) {
    if tray.only_source() is some(piece) {
      whole = Share { piece, grams: weight }
      only_tray_changed(old self, self, id, Tray { ..tray, weight, shares: [whole] })
    } else {
      only_tray_changed(old self, self, id, Tray { ..tray, weight })
    }
  }

  tray = @trays.get(id) else fail Refusal.gone
  var shares = copy tray.shares
  if tray.only_source() is some(piece) { shares = [Share { piece, grams: weight }] }
  if total(shares) > weight { fail Refusal.over_shared(total(shares), weight) }

  @trays[id] = Tray { ..tray, weight, shares }
}

pub fn Week.set_primal(edit self, id: PieceId, primal: Text?) {
  spec yields_its_trays = every _, tray in old @trays {
    every share in tray.shares {
      share.piece != id or can_yield(old @yields, primal, tray.cut)
    }
  }

  claim succeeds
    == ((old @pieces).get(id) is some(piece)
      and yields_its_trays
      and keeps_cold_room(old @yields, primal, piece))
  claim if fails { identical(self, old self) }
  claim if succeeds {
    only_piece_changed(old self, self, id, Piece { ..old @pieces[id], primal })
  }

  var pieces = copy @pieces
  edit piece = pieces.get(id) else fail Refusal.gone
  piece.primal = primal
  check_matches(@yields, pieces, @trays)
  check_cold_room(@yields, pieces)
  @pieces = pieces
}

pub fn Week.set_cut(edit self, id: TrayId, cut: Text?) {
  claim succeeds
    == ((old @trays).get(id) is some(tray) and every share in tray.shares {
      can_yield(old @yields, (old @pieces)[share.piece].primal, cut)
    })

  claim if fails { identical(self, old self) }
  claim if succeeds {
    only_tray_changed(old self, self, id, Tray { ..old @trays[id], cut })
  }

  var trays = copy @trays
  edit tray = trays.get(id) else fail Refusal.gone
  tray.cut = cut
  check_matches(@yields, @pieces, trays)
  @trays = trays
}

// Every match that's been made, and all that's in the cold room, would be allowed by this table.
pub spec fn Week.fits(self, yields: Yields) -> Bool {
  every _, tray in @trays {
    every share in tray.shares { can_yield(yields, @pieces[share.piece].primal, tray.cut) }
  } and every _, piece in @pieces { keeps_cold_room(yields, piece.primal, piece) }
}

pub fn Week.set_yields(edit self, take yields: Yields) {
  claim succeeds == (old self).fits(old yields)
  claim if fails { identical(self, old self) }
  claim if succeeds { identical(@yields, old yields) }
  claim identical(@pieces, old @pieces) and identical(@trays, old @trays)

  check_matches(yields, @pieces, @trays)
  check_cold_room(yields, @pieces)
  @yields = yields
}

// Refuses a correction that would make a confirmed match impossible.
fn check_matches(yields: Yields, pieces: Map<PieceId, Piece>, trays: Map<TrayId, Tray>) {
  claim succeeds == are_possible(yields, pieces, trays)

  for id, tray in trays {
    broken = tray.shares.first_where(share => not is_possible(yields, pieces, share.piece, tray))
    if broken is some(share) { fail Refusal.breaks_match(share.piece, id) }
  }
}

// The same, for what's in the cold room.
fn check_cold_room(yields: Yields, pieces: Map<PieceId, Piece>) {
  claim succeeds == every _, piece in pieces { keeps_cold_room(yields, piece.primal, piece) }

  for id, piece in pieces {
    if impossible_part(yields, piece) is some(part) { fail Refusal.breaks_part(id, part.primal) }
    if piece.uncut is not none and not is_known(yields, piece.primal) {
      fail Refusal.breaks_mark(id)
    }
  }
}

// Whatever was put down to the piece is left to be placed again, and its parts go with it.
pub fn Week.remove_piece(edit self, id: PieceId) {
  claim fails == ((old @pieces).get(id) is some(piece) and piece.origin is not none)
  claim if fails { identical(self, old self) }
  claim if succeeds {
    @pieces.keys() == (old @pieces).keys().filter(other => other != id)
  }

  claim every other: PieceId {
    other == id or @pieces.get(other) == (old @pieces).get(other)
  }

  claim @trays.keys() == (old @trays).keys()
  claim if succeeds {
    every tray_id, tray in old @trays {
      @trays.get(tray_id) == Tray { ..tray, shares: tray.shares.filter(share => share.piece != id) }
    }
  }

  claim identical(@yields, old @yields)

  if @pieces.get(id) is some(piece) and piece.origin is not none {
    fail Refusal.brought_forward(id)
  }

  for _, edit tray in @trays { tray.drop_share(id) }
  prove every _, tray in @trays {
    every share in tray.shares {
      share.piece != id and is_possible(@yields, @pieces, share.piece, tray)
    }
  }

  @pieces.retain((other, _) => other != id)
}

pub fn Week.remove_tray(edit self, id: TrayId) {
  claim @trays.keys() == (old @trays).keys().filter(other => other != id)
  claim every other: TrayId { other == id or @trays.get(other) == (old @trays).get(other) }
  claim identical(@pieces, old @pieces) and identical(@yields, old @yields)

  @trays.retain((other, _) => other != id)
}
