import ./standard_table { standard }

type Pick = Int where 0 <= it < 1000

const waste: List<Text> = ["fat", "Fats", "BONES", "trim", "trimmings", "trimings", "waste"]

const foods: List<Text> = [
  "salmon", "Cod", "haddock", "FISH", "bacon", "ham", "hams", "gammon", "samon", "gamon",
]

fn primal_in(label: Str, yields: Yields) -> Text? { of_primals(yields).look_up(label) }
fn cut_in(label: Str, yields: Yields) -> Text? { of_cuts(yields).look_up(label) }

fn with_slip(word: Str, pick: Pick) -> Text {
  at = pick % word.size
  "{word[..at]}z{word[at + 1..]}"
}

// Finding names

test "every name in the standard table finds its own row" {
  for row, primal in standard.primals {
    expect primal_in(row, standard) == row
    for name in primal.other_names { expect primal_in(name, standard) == row }
  }

  for row, cut in standard.cuts {
    expect cut_in(row, standard) == row
    for name in cut.other_names { expect cut_in(name, standard) == row }
  }
}

test "case, order, plurals, extra words and one slip don't matter" {
  expect cut_in("RMP STKS lot 4471", standard) == "Rump steak"
  expect cut_in("briskit, rolled", standard) == "Rolled brisket"
  expect cut_in("joints of sirlion", standard) == "Sirloin joint"
  expect primal_in("BEEF FORE-QUARTER (Hereford)", standard) == "Forequarter"
}

test "every cut's name is still found in capitals, backward or among other words" {
  glossary = of_cuts(standard)
  for row, cut in standard.cuts {
    for name in cut.other_names + [row] {
      backward = name.words().list().reversed().join(" ")
      for label in [name.upper_ascii(), backward, "Hereford {name} (aged), lot 4471"] {
        expect glossary.look_up(label) == row
      }
    }
  }
}

test "the longer name wins" {
  expect cut_in("rump cap", standard) == "Picanha"
  expect cut_in("scotch fillet", standard) == "Ribeye steak"
  expect primal_in("top rump", standard) == "Thick flank"
  expect primal_in("Sirloin, bone in", standard) == "Loin"
}

test "a common name isn't taken for one that looks like it" {
  expect primal_in("short rib", standard) == "Short rib"
  expect cut_in("beef eye of round", standard) == "Silverside joint"
  expect cut_in("beef chunks", standard) == "Diced beef"
}

test "what's made from trim isn't mistaken for what went into it" {
  expect cut_in("rump steak mince", standard) == "Mince"
  expect cut_in("diced chuck", standard) == "Diced beef"
}

test "a label that's unknown, could be two cuts or isn't beef has no answer" {
  expect cut_in(each("", "steak", "skin", "rump and sirloin", "lamb rump", "pork mince"), standard)
    is none
}

test "a word that the table doesn't know is passed over, even if it changes the meaning" {
  expect primal_in("Hind flank", standard) == "Hindquarter"
  expect primal_in("Rump top quality", standard) == "Thick flank"
  expect cut_in(each("Rump cap off", "Rump no tail or cap"), standard) == "Picanha"
  expect cut_in("Rump suet", standard) == "Rump steak"
  expect cut_in("Shin bone", standard) == "Shin"
}

test "a new cut loses to another cut's other name, until that name is struck out" {
  var yields = copy standard
  yields.add_cut("Stroganoff")
  expect cut_in("Stroganoff", yields) == "Stir-fry strips"
  yields.cuts["Stir-fry strips"].other_names.retain(name => name != "stroganoff")
  expect cut_in("Stroganoff", yields) == "Stroganoff"
}

test "no label makes it panic" (label: Text) {
  expect if cut_in(label, standard) is some(cut) { standard.cuts.has(cut) } else { true }
}

// Slips

test "a slip is forgiven in a word of five letters, but not of four" {
  expect cut_in("mnice", standard) == "Mince"
  expect cut_in("rupm", standard) is none
}

test "a label that names one thing as it's spelled, and another with a slip, is left to choose" {
  label = each(
    "Skirt for pasties",
    "Chunky sirloin steaks",
    "Rump steak hung since Monday",
    "Rump steak for Burgess",
    "rump mnce",
  )
  expect cut_in(label, standard) is none
  expect primal_in("Shirt rib", standard) is none
}

test "a slip is still forgiven where the label names nothing else" {
  expect cut_in("Briskit, rolled", standard) == "Rolled brisket"
  expect cut_in("Rump steek", standard) == "Rump steak"
  expect cut_in("Pasties", standard) == "Burgers"
  expect cut_in("Silverside, round of beef", standard) == "Silverside joint"
}

test "no word that's only near a name turns one thing into another" (pick: Pick) {
  glossary = each(of_cuts(standard), of_primals(standard))
  name = glossary.names[pick % glossary.names.size]
  for near in glossary.vocabulary {
    label = "{name.words.join(" ")} {with_slip(near, pick)}"
    expect (glossary.look_up(label) else name.row) == name.row
  }
}

test "a label with a slip is read as she chose, and the slip is still doubted in others" (
  picks: (Pick, Pick),
) {
  (meant, trim) = each(("mince", "Mince"), ("patties", "Burgers"), ("sausages", "Sausages"))
  slip = with_slip(meant[..meant.size - 1], picks.0) + meant[meant.size - 1..]
  label = "Skirt for {slip} lot 7"
  if cut_in(slip, standard) is none { return }

  chosen = each("Skirt", trim, standard.cuts.keys()[picks.1 % standard.cuts.size])
  var yields = copy standard
  yields.cuts[chosen].other_names.push(lasting_part(label))
  expect cut_in(label, standard) is none and cut_in(label, yields) == chosen
  expect cut_in("Chuck {slip}", yields) is none
}

// Other meats

test "no other meat is taken for beef, on either paper" {
  meat = each(
    "pork",
    "Lambs",
    "mutton",
    "hogget",
    "VEAL",
    "venison",
    "goat",
    "chicken",
    "turkey",
    "duck",
  )
  (primals, cuts) = (of_primals(standard), of_cuts(standard))
  for row, _ in standard.primals { expect primals.look_up("{meat} {row}") is none }
  for row, _ in standard.cuts { expect cuts.look_up("{row}, {meat}") is none }
}

test "another meat is recognized once the table has it" {
  var yields = copy standard
  yields.add_cut("Lamb rump")
  expect cut_in("rumps of lamb", yields) == "Lamb rump"
}

test "another meat with a slip in it isn't taken for beef" {
  expect cut_in(each("venision sausages", "chiken burgers", "turky mince"), standard) is none
}

test "a slip is forgiven in another meat's name, as it is in a cut's" {
  meat = each(other_meats.filter(name => name.size >= 5))
  at = each(0..meat.size)
  (start, letter, end) = (meat[..at], meat[at..at + 1], meat[at + 1..])
  typed = "{start}{each("", "z", "{letter}{letter}")}{end}"
  expect cut_in("{typed} mince", standard) is none and primal_in("{typed} loin", standard) is none
}

test "a word that's one slip from a short meat's name is still just a word" {
  expect cut_in("{each("port", "real", "lamp", "boat")} sausages", standard) == "Sausages"
}

// Waste and other foods

test "waste and other foods aren't read as beef" {
  label =
    each("Rump fat", "Sirloin bones", "Rump trim", "Salmon fillet", "Bacon chunks", "Mince 5% fat")
  expect cut_in(label, standard) is none
  expect primal_in("Gammon shank", standard) is none
}

test "such a word doesn't count in a name from the table, nor waste on a docket" {
  (label, cut) = each(
    ("T-bones", "T-bone"),
    ("Fore rib on the bone", "Rib roast"),
    ("Boned brisket", "Rolled brisket"),
    ("Salmon cut", "Silverside joint"),
    ("Trimmed rump, Great Taste award", "Rump steak"),
    ("Cumberland sausages", "Sausages"),
  )
  expect cut_in(label, standard) == cut
  expect primal_in("Topside fat on", standard) == "Topside"
}

test "no name in the table makes waste or another food into beef, unless it has that word" {
  word = each(waste + foods)
  (primals, cuts) = (of_primals(standard), of_cuts(standard))
  for row, cut in standard.cuts {
    for name in cut.other_names + [row] {
      is_in_name = (word is "BONES" and name == "T-bone")
        or (word is "salmon" | "samon" and name == "salmon cut")
      expected: Text? = if is_in_name { row } else { none }
      expect cuts.look_up("{name} {word}") == expected
      expect cuts.look_up("({word}){name}") == expected
    }
  }

  for row, primal in standard.primals {
    for name in primal.other_names + [row] {
      expected: Text? = if waste.has(word) { row } else { none }
      expect primals.look_up("{word} {name}") == expected
    }
  }
}

test "a word isn't let off by a name that's only found beside the matching one" {
  label = each("Salmon fillet, centre cut", "Salmon chunks, cut small", "Sirloin and T-bones")
  expect cut_in(label, standard) is none
}

test "whatever word left a label to choose, it's read once it's remembered" {
  label =
    each("Mince 5% W", "Mince 5%W", "Rump W lot 7", "W fillet").replace("W", each(waste + foods))
  var yields = copy standard
  yields.cuts["Burgers"].other_names.push(lasting_part(label))
  expect cut_in(label, yields) == "Burgers"
  expect cut_in("Mince", yields) == "Mince"
}

// "No" and "without"

test "what a label says it hasn't got doesn't name it" {
  expect cut_in(each("Rump no cap", "Rump without cap"), standard) == "Rump steak"
  expect cut_in("Rump cap lot no. 7", standard) == "Picanha"
  expect lasting_part(each("Jacobs ladder no bones", "No 4471 Jacobs ladder")) == "jacobs ladder"
  expect lasting_part("Sirloin on bone, no bones") == "sirloin on bone"
}

test "a label is read and remembered as if it had no word after no or without" (pick: Pick) {
  glossary = each(of_cuts(standard), of_primals(standard))
  name = glossary.names[pick % glossary.names.size]
  plain = name.words.join(" ")
  denial = ["no ", "NO-", "without ", "Without  "][pick % 4]
  for word in glossary.vocabulary + ["bones", "pasties"] {
    if name.words.has(word) { continue }
    for label in ["{plain} {denial}{word}", "{denial}{word} {plain} lot no. 7"] {
      expect glossary.look_up(label) == name.row and lasting_part(label) == plain
    }
  }
}

test "a name of her own that says no is found, and leaves the plain name alone" {
  var yields = copy standard
  for name in ["Rump no cap", "No 10 mix", "No 11 mix"] { yields.add_cut(name) }
  expect cut_in(each("Rump no cap", "rump without caps"), yields) == "Rump no cap"
  expect cut_in("Rump", yields) == "Rump steak" and cut_in("Rump cap", yields) == "Picanha"
  expect cut_in("Mix no. 11", yields) == "No 11 mix" and cut_in("No 12 mix", yields) is none
}

// Remembering a name

test "a remembered name leaves out its lot, however that's written" {
  lot = "{each("lot", "Tag", "BATCH")}{each(" ", "", " #", " No. ", " number ", " code ", " UK ")}7"
  expect lasting_part(each("Jacobs ladder {lot}", "{lot} Jacobs ladder 4 x 500g"))
    == "jacobs ladder"
}

test "a remembered name leaves out a list of lots" {
  expect lasting_part("Salt and pepper mix lot 7{each(" and ", ", ", " & ", "+")}8")
    == "salt and pepper mix"
}
