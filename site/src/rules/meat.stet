// The two things that get weighed: the pieces that were delivered, and the trays that were filled.

import time
import ./weight { Grams, Weight }

// Each is numbered from 0 as it's added, and keeps its number when others are removed.
pub type PieceId = Size
pub type TrayId = Size

// `label` is the docket's wording, and `primal` is its row in the yield table, if that's known.
// Bone and fat are none until they've been weighed. Only a piece that's brought forward has an
// origin.
pub data Piece {
  label: Text,
  primal: Text?,
  weight: Weight,
  bone: Grams? = none,
  fat: Grams? = none,
  parts: List<Part> = [],
  uncut: Uncut? = none,
  origin: Origin? = none,
}

// The closed week that a piece hung over from, and its piece there. That week may since be deleted.
pub data Origin { title: Text, closed_on: time.Date, piece: PieceId }

// Meat from a piece that's still hanging in the cold room.
pub data Part { primal: Text, weight: Weight }

// The mark on a piece that's in the cold room whole. Until it's weighed again, it has lost nothing.
pub data Uncut { weighs_now: Weight? = none }

pub fn Piece.in_parts(self) -> Int { @parts.sum(part => part.weight) }

pub fn Piece.in_cold_room(self) -> Int {
  uncut = @uncut else return @in_parts()
  uncut.weighs_now else @weight
}

// How much of a tray came from one piece.
pub data Share { piece: PieceId, grams: Weight }

pub data Tray { label: Text, cut: Text?, weight: Weight, shares: List<Share> = [] }

pub fn total(shares: [Share]) -> Int { shares.sum(share => share.grams) }

// The weight that hasn't been put down to any piece yet.
pub fn Tray.unplaced(self) -> Int { @weight - total(@shares) }

pub fn Tray.share_of(self, piece: PieceId) -> Int {
  @shares.sum(share => if share.piece == piece { share.grams } else { 0 })
}

// The piece that the whole tray came from, if there's just one.
pub fn Tray.only_source(self) -> PieceId? {
  claim every piece: PieceId {
    (result == piece) == (@shares == [Share { piece, grams: @weight }])
  }

  if @shares.size == 1 and @shares[0].grams == @weight { @shares[0].piece } else { none }
}

pub fn Tray.drop_share(edit self, piece: PieceId) {
  claim self == Tray { ..old self, shares: (old @shares).filter(share => share.piece != piece) }
  claim @shares.sum(share => share.grams) <= (old @shares).sum(share => share.grams)
  claim every share in @shares { share.piece != piece and (old @shares).has(share) }

  @shares.retain(share => share.piece != piece)
}

// Pieces are lettered as a spreadsheet's columns are, so that two rumps can be told apart.
pub fn letter(piece: PieceId) -> Text {
  last = Char(u8(65 + piece % 26))
  if piece < 26 { "{last}" } else { "{letter(piece / 26 - 1)}{last}" }
}

expect [0, 25, 26, 52].map(piece => letter(piece)) == ["A", "Z", "AA", "BA"]
