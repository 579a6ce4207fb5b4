// The proof that adding up the shares piece by piece gives the same total as tray by tray.

import ./meat { PieceId, Share, Tray }

pub spec fn placed(shares: [Share]) -> Int { shares.sum(share => share.grams) }

pub spec fn given_by(piece: PieceId, shares: [Share]) -> Int {
  shares.sum(share => part(piece, share))
}

spec fn part(piece: PieceId, share: Share) -> Int {
  if share.piece == piece { share.grams } else { 0 }
}

pub spec fn are_distinct(pieces: [PieceId]) -> Bool {
  every later in 0..pieces.size {
    every earlier in 0..later { pieces[earlier] != pieces[later] }
  }
}

pub proof fn counted_once(pieces: [PieceId], trays: [Tray]) {
  require are_distinct(pieces)
  require every tray in trays {
    every share in tray.shares { pieces.has(share.piece) }
  }

  claim pieces.sum(piece => trays.sum(tray => given_by(piece, tray.shares)))
    == trays.sum(tray => placed(tray.shares))

  prove every tray in trays {
    placed(tray.shares) == pieces.sum(piece => given_by(piece, tray.shares))
  } by {
    tray_counted_once(pieces, tray.shares)
  }

  sum_by_rows_or_columns(
    pieces,
    trays,
    (piece, tray) => given_by(piece, tray.shares),
    piece => trays.sum(tray => given_by(piece, tray.shares)),
    tray => placed(tray.shares),
  )
}

proof fn tray_counted_once(pieces: [PieceId], shares: [Share]) {
  require are_distinct(pieces)
  require every share in shares { pieces.has(share.piece) }
  claim pieces.sum(piece => given_by(piece, shares)) == placed(shares)

  sum_by_rows_or_columns(
    pieces,
    shares,
    (piece, share) => part(piece, share),
    piece => given_by(piece, shares),
    share => share.grams,
  )
}
