// Finds a line's loose numbers, which are those that don't say what they are.

import unicode
import ../dates
import ../figures { has_number, is_whole, read_count, split_figure }
import ../lots
import ./prices
import ./sizes
import ./tokens { SplitLine }

pub data Loose { at: Int, could_be_count: Bool }

// A number is loose unless it's at one of the `used` places, or is a lot number, a date, a marked
// price or a size.
pub fn numbers_on(line: SplitLine, used: [Int] = []) -> List<Loose> {
  cells = tokens.cells_in(line.text).map(cell => unicode.trim(cell))
  roles = lots.roles_of(line.tokens)
  var places = List<Int>(), rest = List<Text>()
  for at, token in line.tokens {
    is_count_cell = is_whole(token) and read_count(token) is not none and cells.has(token)
    is_explained = has_number(token)
      and (used.has(at)
        or is_surely_a_lot(roles[at], is_in_own_cell: is_count_cell)
        or prices.is_price(line, at)
        or sizes.is_size(token, next: line.token_after(at)))

    // A count in a cell of its own isn't the day of a month in the next, and 1/2 isn't a date.
    is_loose = not is_explained and (is_count_cell or sizes.is_fraction(token))
    if is_loose { places.push(at) }
    rest.push(if is_explained or is_loose { "" } else { token.lower_ascii() })
  }

  places += dates.places_beside_dates(rest).filter(at => has_number(rest[at]))
  places.map(at => Loose {
    at,
    could_be_count: is_whole(split_figure(line.tokens[at]).1) or roles[at].lists_a_lot,
  })
}

// The 4 in "lot 7+4" is as loose as the one in "lot 7 + 4". The lot in "lot A 16" goes on after its
// letter, but not into the next cell.
fn is_surely_a_lot(role: lots.Role, is_in_own_cell: Bool) -> Bool {
  role.is_lot and not role.lists_a_lot and not (is_in_own_cell and role.comes_after_a_lot)
}
