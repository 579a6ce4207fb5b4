// The yield table that the page starts with. It has British cuts, and some of their other names.

import ./yields { Cut, Primal, Yields }

const trim = "Mince, Diced beef, Burgers, Sausages"
const fore = "Braising steak, Flat iron, Rib roast, Ribeye steak, Short ribs, Rolled brisket"
const loin = "Sirloin steak, Sirloin joint, Fillet steak, T-bone"
const rump = "Rump steak, Picanha, Tri-tip"
const leg = "Topside joint, Silverside joint, Top rump joint, Minute steak"
const hind = "{loin}, {rump}, {leg}, Bavette"
const either_end = "Shin, Skirt, Salt beef, Stir-fry strips, {trim}"

pub const standard = Yields {
  primals: Map.of_pairs([
    primal("Side", "half carcass, half body", "{fore}, {hind}, {either_end}"),
    primal("Forequarter", "fore quarter, fore qtr, fq", "{fore}, {either_end}"),
    primal("Hindquarter", "hind, hq, pistola", "{hind}, {either_end}"),
    primal("Chuck", "blade, shoulder", "Braising steak, Flat iron, {trim}"),
    primal("Fore rib", "forerib, rib, ribeye, cube roll", "Rib roast, Ribeye steak, {trim}"),
    primal("Short rib", "thin rib, plate", "Short ribs, Skirt, {trim}"),
    primal("Brisket", "point end", "Rolled brisket, Salt beef, {trim}"),
    primal("Loin", "short loin, shortloin, sirloin on bone, bone-in sirloin", "{loin}, {trim}"),
    primal("Striploin", "strip loin, sirloin", "Sirloin steak, Sirloin joint, {trim}"),
    primal("Fillet", "tenderloin", "Fillet steak, Stir-fry strips, {trim}"),
    primal("Rump", "rmp, top sirloin", "{rump}, Stir-fry strips, {trim}"),
    primal("Topside", "top side, t/side", "Topside joint, Minute steak, Stir-fry strips, {trim}"),
    primal("Silverside", "silver side, s/side", "Silverside joint, Salt beef, {trim}"),
    primal("Thick flank", "knuckle, top rump", "Top rump joint, Minute steak, {trim}"),
    primal("Shin", "shank", "Shin, {trim}"),
  ]),
  cuts: Map.of_pairs([
    cut("Braising steak", "braising, chuck, blade"),
    cut("Flat iron", "feather blade, featherblade"),
    cut("Rib roast", "fore rib, forerib, rib joint, côte de boeuf"),
    cut("Ribeye steak", "ribeye, rib eye, scotch fillet"),
    cut("Short ribs", "thin rib"),
    cut("Rolled brisket", "brisket"),
    cut("Shin", "shank, osso buco"),
    cut("Skirt", "onglet"),
    cut("Sirloin steak", "sirloin, striploin"),
    cut("Sirloin joint", "sirloin roast, rolled sirloin, sirloin jt"),
    cut("Fillet steak", "fillet, tenderloin, chateaubriand"),
    cut("T-bone", "tbone"),
    cut("Rump steak", "rump, rmp"),
    cut("Picanha", "rump cap"),
    cut("Tri-tip", "rump tail"),
    cut("Topside joint", "topside, t/side"),
    cut("Silverside joint", "silverside, s/side, salmon cut, eye round"),
    cut("Top rump joint", "top rump, knuckle"),
    cut("Minute steak", "frying steak, sandwich steak"),
    cut("Bavette", "flank steak"),
    cut("Salt beef", "corned beef"),
    cut("Stir-fry strips", "stir fry, stirfry, stroganoff", is_from_trim: true),
    cut("Diced beef", "diced, stewing, stew, chunks", is_from_trim: true),
    cut("Mince", "minced, ground beef", is_from_trim: true),
    cut("Burgers", "patties, beefburgers", is_from_trim: true),
    cut("Sausages", "links", is_from_trim: true),
  ]),
}

fn primal(name: Str, other_names: Str, cuts: Str) -> (Text, Primal) {
  (name, Primal { other_names: listed(other_names), cuts: listed(cuts) })
}

fn cut(name: Str, other_names: Str, is_from_trim: Bool = false) -> (Text, Cut) {
  (name, Cut { other_names: listed(other_names), is_from_trim })
}

fn listed(names: Str) -> List<Text> { names.split(',').list().map(name => "{name.trim()}") }
