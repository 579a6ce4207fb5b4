// The table of what each side or primal can yield. Primals and cuts are known by their names.

import unicode

pub data Primal { other_names: List<Text> = [], cuts: List<Text> = [] }

// How much of a cut's weight is beef. The rest is rusk and water, which was on no docket.
pub type BeefPercent = Int where 1 <= it <= 100

// A cut that's made from trim, such as mince, usually comes from several pieces at once.
pub data Cut {
  other_names: List<Text> = [],
  is_from_trim: Bool = false,
  beef_percent: BeefPercent = 100,
}

pub data Yields { primals: Map<Text, Primal> = Map(), cuts: Map<Text, Cut> = Map() }

pub type BadName = blank | taken(Text)

pub fn Yields.allows(self, primal: Str, cut: Str) -> Bool {
  @cuts.has(cut) and @primals.get(primal) is some(entry) and entry.cuts.has(cut)
}

pub fn Yields.sources_of(self, cut: Str) -> List<Text> {
  @primals.keys().filter(primal => @allows(primal, cut))
}

pub fn Yields.is_from_trim(self, cut: Str) -> Bool { @cuts.get(cut)?.is_from_trim else false }

// A tray with no cut chosen is all beef.
pub fn Yields.beef_percent(self, cut: Text?) -> BeefPercent {
  name = cut else return 100
  @cuts.get(name)?.beef_percent else 100
}

// Whether `part` can be left hanging from `whole`. Trim comes off anything, so it doesn't count.
pub fn Yields.allows_part(self, whole: Str, part: Str) -> Bool {
  @primals.has(whole) and @primals.has(part) and @cut_beyond(whole, part) is none
}

// A cut that `part` yields and `whole` doesn't, leaving aside those that are made from trim.
pub fn Yields.cut_beyond(self, whole: Str, part: Str) -> Text? {
  row = try @primals.get(part)
  row.cuts.first_where(cut => @cuts.has(cut) and not @is_from_trim(cut) and not @allows(whole, cut))
}

pub fn Yields.add_primal(edit self, name: Str) {
  @primals[new_name(name, @primals.keys())] = Primal {}
}

pub fn Yields.add_cut(edit self, name: Str) { @cuts[new_name(name, @cuts.keys())] = Cut {} }

pub fn Yields.remove_primal(edit self, name: Str) {
  claim not @primals.has(name) and identical(@cuts, old @cuts)
  claim every other: Text {
    other == name or @primals.get(other) == (old @primals).get(other)
  }

  @primals.retain((other, _) => other != name)
}

pub fn Yields.remove_cut(edit self, name: Str) {
  claim not @cuts.has(name) and @primals.keys() == (old @primals).keys()
  claim every other: Text { other == name or @cuts.get(other) == (old @cuts).get(other) }
  claim every primal, row in old @primals {
    @primals.get(primal) == Primal { ..row, cuts: row.cuts.filter(other => other != name) }
  }

  @cuts.retain((other, _) => other != name)
  for _, edit primal in @primals { primal.cuts.retain(other => other != name) }
}

// Reads "70" or "70%".
pub fn parse_beef_percent(typed: Str) -> BeefPercent? {
  text = unicode.trim(typed)
  number = unicode.trim(text.strip_suffix("%") else text)
  BeefPercent.of(try number.parse_digits(10))
}

fn new_name(typed: Str, existing: [Text]) -> Text {
  name = unicode.trim(typed)
  if name.is_empty() { fail BadName.blank }
  for other in existing {
    if unicode.name_key(other) == unicode.name_key(name) { fail BadName.taken(other) }
  }

  name
}
