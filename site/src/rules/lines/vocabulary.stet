// The words and marks that several of the line reader's jobs look for.

pub const dashes: List<Text> = ["-", "−", "–", "—"]
pub const price_signs: List<Text> = ["@", "£", "$"]
pub const pack_words: List<Text> = ["pack", "packs", "bag", "bags"]
pub const imperial_units: List<Text> = ["lb", "lbs", "oz", "ounce", "ounces", "pound", "pounds"]

// Like kg and g, each of these belongs to the number before it, even across a space.
pub const number_endings: List<Text> = imperial_units + ["€", "%", "per", "/kg", "each"]
