// What the tests of the line reader's jobs share.

import ../lines { parse }
import ../weight { Weight }

pub type PackSize = Int where 1 <= it <= 2000
pub type Printable = u8 where 32 <= it <= 126
pub type Pick = Int where 0 <= it < 1000
pub type Kilos = Int where 1 <= it <= 60
pub type LooseNumber = Int where 1 <= it <= 999
pub type Pence = Int where 1 <= it <= 99_999

// Each of these says what its numbers are.
pub const explained: List<Text> = [
  "lot 7", "Lot7", "#4471", "# 12", "4471", "batch no. 12", "tag UK 12", "lot 44-71", "9 Jan 2027",
  "9 Jan 27", "January 9th, 2027", "9th of January", "cut Jan 9", "cut Jan 2027", "08/01/2027",
  "8.1.27", "2027-01-08", "09-Jan-27", "BB15/01", "@ 8", "@ £ 8.50", "£8.50/kg", "€8,50", "8.50€",
  "8.50 / kg", "12 per lb", "0.80 each", "£1.50 per 100g", "1.50/100g", "8oz", "8 OZ", "1/4 lb",
  "¼lb", "5%", "<20 %", "2cm", "8-oz", "20 percent",
]

pub fn weight_read(text: Str) -> Weight? {
  line = parse(text) catch _ { return none }
  line.weight
}
