// Spots a line that gives a total, which would count the meat twice.

import ../figures { letter_runs }
import ../words
import ./prices { is_sign_or_unit }

const weighing_words: List<Text> = ["net", "gross", "tare", "weight", "weights"]

pub fn is_total(text: Str) -> Bool {
  words.of(text).any(word => word is "total" | "subtotal") or is_just_a_weighing(text)
}

// This is true of "Net weight 16.42kg". A unit, an x or a price's mark isn't one of its words.
fn is_just_a_weighing(text: Str) -> Bool {
  named = letter_runs(text).filter(word => word != "x" and not is_sign_or_unit(word))
  not named.is_empty() and named.all(word => weighing_words.has(word))
}
