// Suggests shares for a tray, for when nobody weighed the trim that went into it.

import decimal
import ./meat { Part, Piece }
import ./weight { Weight }

// There's no split by what's unexplained, since that would hide the loss that's being looked for.
pub type Split = equally | by_size

// The piece at this place in the list weighs no more than its parts.
pub data NothingCut { at: Size }

// What's still hanging gave no trim.
spec fn size(piece: Piece) -> Int { piece.weight - piece.parts.sum(part => part.weight) }

// Returns each piece's grams.
pub fn split(weight: Weight, pieces: [Piece], how: Split) -> List<Int> {
  require not pieces.is_empty()
  claim fails == (how == :by_size and any piece in pieces { size(piece) <= 0 })
  claim if succeeds { result.size == pieces.size and result.sum() == weight }
  claim if succeeds {
    every grams in result { 0 <= grams <= weight }
  }

  // Each share is within a gram of the exact one, so no piece's loss is hidden or made up.
  spec whole = pieces.sum(piece => size(piece))
  claim if succeeds and how == :equally {
    every grams in result { (grams * pieces.size - weight).abs() < pieces.size }
  }

  claim if succeeds and how == :by_size {
    every at, grams in result { (grams * whole - weight * size(pieces[at])).abs() < whole }
  }

  sizes = pieces.map(piece => if how == :equally { 1 } else { piece.weight - piece.in_parts() })
  if sizes.find_where(grams => grams <= 0) is some(at) { fail NothingCut { at } }
  decimal.split_by_weights(weight, sizes) else panic("every piece weighs something")
}

test "an odd gram isn't lost" {
  pieces = [6000, 3000, 1000].map(weight => Piece { label: "Rump", primal: none, weight })
  expect split(1000, pieces, :equally) == [334, 333, 333]
  expect split(1001, pieces, :by_size) == [601, 300, 100]
}

test "a piece with nothing cut from it can be in an equal split, but not in one by size" {
  parts = [Part { primal: "Rump", weight: each(3000, 3001) }]
  rump = Piece { label: "Rump", primal: "Rump", weight: 3000 }
  pieces = [rump, Piece { ..rump, parts }]
  expect split(1000, pieces, :by_size) fails NothingCut { at: 1 }
  expect split(1000, pieces, :equally) == [500, 500]
}
