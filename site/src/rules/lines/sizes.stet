// Tells a size, such as "8oz", "25mm" or "5%", from a weight or a count.

import ../figures { is_number, split_figure }
import ./vocabulary { imperial_units }

const size_units: List<Text> = imperial_units + ["percent", "mm", "cm", "inch", "inches"]
const fractions: List<Text> = ["1/2", "1/3", "2/3", "1/4", "3/4", "½", "⅓", "⅔", "¼", "¾"]

// Its unit may be in the `next` token.
pub fn is_size(token: Str, next: Str = "") -> Bool {
  (_, figure, suffix) = split_figure(token)
  unit = if suffix.is_empty() { next.lower_ascii() } else { suffix }
  is_size_unit(unit) and (is_number(figure) or is_fraction(figure))
}

pub fn is_size_unit(unit: Str) -> Bool {
  size_units.has(unit.trim_prefix("-")) or unit.starts_with("%")
}

pub fn is_fraction(figure: Str) -> Bool { fractions.has(figure) }

expect is_size(each("8oz", "8-OZ", "1/4lb", "<20%", "5%fat")) and is_size("25", next: "MM")
expect not is_size(each("8", "500g", "2in", "3/8lb", "inch"))
