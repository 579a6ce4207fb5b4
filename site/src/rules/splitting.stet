// Suggests shares for a tray, for when nobody weighed the trim that went into it.

import decimal
import ./meat { Piece }
import ./weight { Weight }

// There's no split by what's unexplained, since that would hide the loss that's being looked for.
pub type Split = equally | by_size

// Returns each piece's grams.
pub fn split(weight: Weight, pieces: [Piece], how: Split) -> List<Int> {
  require not pieces.is_empty()
  claim result.size == pieces.size and result.sum() == weight
  claim every grams in result { 0 <= grams <= weight }

  // Each share is within a gram of the exact one, so no piece's loss is hidden or made up.
  spec delivered = pieces.sum(piece => piece.weight)
  claim if how == :equally {
    every grams in result { (grams * pieces.size - weight).abs() < pieces.size }
  }

  claim if how == :by_size {
    every at, grams in result {
      (grams * delivered - weight * pieces[at].weight).abs() < delivered
    }
  }

  sizes = pieces.map(piece => if how == :equally { 1 } else { Int(piece.weight) })
  decimal.split_by_weights(weight, sizes) else panic("every piece weighs something")
}

test "an odd gram isn't lost" {
  pieces = [6000, 3000, 1000].map(weight => Piece { label: "Rump", primal: none, weight })
  expect split(1000, pieces, :equally) == [334, 333, 333]
  expect split(1001, pieces, :by_size) == [601, 300, 100]
}
