// English spelling's rules for endings, so that the word lists need only one form of each word.

pub fn is_vowel(letter: u8) -> Bool { letter is 'A' | 'E' | 'I' | 'O' | 'U' }

// This is both a noun's plural and the form of a verb that goes with SHE.
pub fn with_s(stem: Str) -> Text {
  if before_final_y(stem) is some(root) { return "{root}IES" }
  is_hissed = ["S", "X", "Z", "CH", "SH"].any(ending => stem.ends_with(ending))
  if is_hissed or stem == "GO" { "{stem}ES" } else { "{stem}S" }
}

pub fn with_ed(stem: Str) -> Text {
  if before_final_y(stem) is some(root) { return "{root}IED" }
  if stem.ends_with("E") { "{stem}D" } else { "{doubled(stem)}ED" }
}

pub fn with_ing(stem: Str) -> Text {
  if stem.strip_suffix("IE") is some(root) { return "{root}YING" }
  if stem.ends_with("EE") { return "{stem}ING" }
  if stem.strip_suffix("E") is some(root) { "{root}ING" } else { "{doubled(stem)}ING" }
}

// Gives CR for CRY, but none for PLAY, whose Y follows a vowel and so stays.
fn before_final_y(stem: Str) -> Str? {
  root = try stem.strip_suffix("Y")
  if is_vowel(try root.bytes.last()) { none } else { root }
}

// A word of one short syllable doubles its last letter, as DRIP does in DRIPPED. So do the two
// longer verbs in our lists that stress their last syllable.
fn doubled(stem: Str) -> Text {
  [.., vowel, last] = stem.bytes else return stem
  is_short = is_vowel(vowel) and stem.bytes.count(is_vowel) == 1 and last is not 'W' | 'X' | 'Y'
  if is_short or stem is "BEGIN" | "FORGET" { "{stem}{Char(last)}" } else { stem }
}

expect ["OWL", "FOX", "WITCH", "SKY", "DAY", "GO"].map(with_s)
  == ["OWLS", "FOXES", "WITCHES", "SKIES", "DAYS", "GOES"]

expect ["MELT", "DRIP", "STARE", "CRY", "PLAY", "SNOW", "OPEN", "RAIN"].map(with_ed)
  == ["MELTED", "DRIPPED", "STARED", "CRIED", "PLAYED", "SNOWED", "OPENED", "RAINED"]

expect ["SING", "STARE", "SEE", "LIE", "SWIM", "SKI", "GO"].map(with_ing)
  == ["SINGING", "STARING", "SEEING", "LYING", "SWIMMING", "SKIING", "GOING"]

expect ["BEGIN", "FORGET", "VISIT"].map(with_ing) == ["BEGINNING", "FORGETTING", "VISITING"]
