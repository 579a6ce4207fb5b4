// Weights are kept in whole grams, so that every sum is exact. People read and write kilograms.

// Half a tonne is more than any side of beef, so a larger figure is a slip or a lot number.
pub const max_grams = 500_000

pub type Grams = Int where 0 <= it <= max_grams

// What a piece or a tray weighs, which is never nothing.
pub type Weight = Int where 1 <= it <= max_grams

pub type Unit = kilograms | grams

pub table unit_named(word: Str) -> Unit? {
  "kg" or "kgs" or "kilo" or "kilos" or "kilogram" or "kilograms" => :kilograms
  "g" or "gr" or "gm" or "gms" or "gram" or "grams" => :grams
  else => none
}

// Splits "6.42 KG" into "6.42" and "kg".
pub fn split_number(text: Str) -> (Text, Text) {
  end = text.bytes.find_where(byte => byte is not '0'..='9' | '.' | ',') else text.size
  (text[..end], text[end..].trim().lower_ascii())
}

// Reads "6.42", "6,42 kg" or "850g". A number with no unit is in kilograms.
pub fn parse(text: Str) -> Grams? {
  (number, suffix) = split_number(text.trim())
  unit = if suffix.is_empty() { Unit.kilograms } else { try unit_named(suffix) }
  pointed = number.replace(",", ".")
  (whole, fraction) = pointed.cut('.')

  match (unit, fraction) {
    (:kilograms, none) => if whole.is_empty() { none } else { from_digits("{whole}000") }
    (:kilograms, some(places)) if 1 <= places.size <= 3 =>
      from_digits("{whole}{places}{"0".repeat(3 - places.size)}")
    (:grams, none) => from_digits(whole)
    // The mark in "1,250 g" can only separate thousands.
    (:grams, some(group)) if group.size == 3 => from_digits("{whole}{group}")
    else => none
  }
}

fn from_digits(digits: Str) -> Grams? { Grams.of(try digits.parse_digits(10)) }

// Writes kilograms as a counter scale does, to three places.
pub fn kilos(grams: Int) -> Text {
  "{sign(grams)}{grams.abs() / 1000}.{(grams.abs() % 1000).zero_pad(3)}"
}

pub fn kg(grams: Int) -> Text { "{kilos(grams)} kg" }

// Writes a part of a whole to the nearest tenth of a percent.
pub fn percent(part: Int, whole: Int) -> Text {
  require whole > 0

  tenths = (part.abs() * 1000 + whole / 2) / whole
  "{sign(part)}{tenths / 10}.{tenths % 10}%"
}

fn sign(number: Int) -> Text {
  if number < 0 { "−" } else { "" }
}
