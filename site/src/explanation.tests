import ./judge { find_fault }
import ./sentence { from_source }

fn why(text: Str) -> Text {
  sentence = from_source(text)
  fault = find_fault(sentence) else return "It reads."
  explain(fault, sentence).trim_prefix("The grammar fails at ")
}

expect why("THE STRANGR SPLAYS") == "STRANGR isn’t a word that the hotel knows."
expect why("") == "There has to be something over the door."
expect why("THE OWLS SINGS") == "SINGS: it doesn’t agree with its subject."
expect why("SHE MUST SINGS") == "SINGS: the verb has to be in its plain form."
expect why("SANG") == "SANG: it has no subject."
expect why("OF SNOW") == "OF: a sentence can’t start with it."
expect why("A OWL SINGS") == "OWL: it takes AN, not A."
expect why("AN CAT SINGS") == "CAT: it takes A, not AN."
expect why("A EATS") == "EATS: A needs a noun after it."
expect why("A OWLS SING") == "OWLS: it doesn’t go with A."
expect why("THE KING BRINGS FOUR OLD CAT") == "CAT: it doesn’t go with FOUR."
expect why("OWL SINGS") == "OWL: it needs a word such as THE before it."
expect why("THE SPLAYS") == "SPLAYS: THE needs a noun after it."
expect why("WE ARRIVE THE HOTEL") == "THE: ARRIVE needs a joining word after it."
expect why("WE BRING") == "the end: BRING needs an object after it."
expect why("THE STRANGER") == "the end: STRANGER needs a noun or a verb after it."

test "a refusal says which of two like words the grammar failed at" {
  expect why("THE STRANGER PLAY THE STRINGS")
    == "THE (word 4): PLAY needs a verb after it. PLAY, as a verb, doesn’t agree with its subject."
}

test "a refusal adds that the word before the fault would be the verb, if only it agreed" {
  (text, verb) = each(
    ("THE STRANGER PLAY", "PLAY"),
    ("THE OLD STRANGER SMILE SWEETLY", "SMILE"),
    ("THE STRANGER SOUND HAPPY", "SOUND"),
    ("SHE SINGS AND PLAY THE STRINGS", "PLAY"),
    ("WE SING AND PLAYS THE STRINGS", "PLAYS"),
    ("I SING AND DANCES", "DANCES"),
    ("THE KING AND THE GIANT DANCES", "DANCES"),
    ("WE PLAY WHILE THE GIANT PLAY A TUNE", "PLAY (word 6)"),
  )
  expect why(text).ends_with(". {verb}, as a verb, doesn’t agree with its subject.")
}

test "nothing is added where agreement isn't all that's in the way" {
  text = each(
    "THE OWLS SINGS",        // OWLS is no verb.
    "THE PLAY THE STRINGS",  // There's no subject to agree with.
    "PLAYS THE STRINGS",
    "THE STRANGER SLEEP THE STRINGS",  // SLEEPS takes no object.
    "THE STRANGER BRAID",              // BRAIDS needs one.
    "THE GIANT BEAR SING",
    "THE STRANGER PLAYS SINGS",  // It's the verb already.
    "SHE LAY THE TABLE",
    "THE STRANGER PLAY ZZ",
  )
  expect why(text) != "It reads." and not why(text).contains("as a verb")
}

test "the remark comes exactly when the verb's other form would get past the fault" {
  start = each("THE GIANT", "THE", "SHE SINGS AND", "WE SING AND", "THE KING AND THE GIANT")
  stem = each("PLAY", "SLEEP", "BRAID", "LOOK", "SOUND")
  (used, other) = each((stem, "{stem}S"), ("{stem}S", stem))
  next = each("", "THE", "HER", "SOFTLY", "HAPPY", "NOT", "SINGS")
  text = "{start} {used} {next}"
  is_mended = not is_stuck("{start} {used}")
    and not gets_past(text, next)
    and not is_verb_after(start, used)
    and is_verb_after(start, other)
    and gets_past("{if other == stem { "WE" } else { "SHE" }} {other} {next}", next)
  expect why(text).contains("as a verb") == is_mended
}

fn gets_past(text: Str, last_word: Str) -> Bool {
  if last_word.is_empty() { find_fault(from_source(text)) is none } else { not is_stuck(text) }
}

// Only a verb can follow NEVER.
fn is_verb_after(start: Str, word: Str) -> Bool { not is_stuck("{start} NEVER {word}") }

test "the other article is advised exactly when it would get past the word" {
  words =
    "A AN OLD COLD ICE OWL CAT OWLS CATS I HER IS EATS SING CAN NOT AND IF IN ONCE O".words().list()
  word = words[each(0..words.size)]
  start = each("", "WE SEE", "SHE IS", "THE KING OF", "THE KING AND")
  (used, other) = each(("A", "AN"), ("AN", "A"))
  is_mended = is_stuck("{start} {used} {word}") and not is_stuck("{start} {other} {word}")
  expect why("{start} {used} {word}").contains("it takes {other},") == is_mended
}

fn is_stuck(text: Str) -> Bool { find_fault(from_source(text)) is some(:misplaced(_, _)) }

test "any jumble of words is explained" (picks: List<u8>) {
  words =
    "A AN THE FOUR OLD ICE OWL OWLS I HER IS SING SINGS CAN NOT AND IF IN NOW O ZZ".words().list()
  expect why(picks.map(pick => words[pick % words.size]).join(" ")).ends_with(".")
}

test "no two places in a sentence are named alike" (picks: [u8; 5]) {
  sentence = from_source(picks.map(pick => ["A", "THE", "THEE"][pick % 3]).join(" "))
  var places = Set<Text>()
  for at in 0..sentence.size {
    expect places.add(explain(:misplaced(at, []), sentence).cut(':').0)
  }
}
