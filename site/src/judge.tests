import ./sentence { from_source, spell }

fn verdict(text: Str) -> Text {
  sentence = from_source(text)
  match find_fault(sentence) {
    none => "reads"
    some(:unknown(at)) => "unknown {spell(sentence[at])}"
    some(:misplaced(at, _)) => "fails at {spell(sentence[at])}"
    some(:unfinished(_)) => "unfinished"
  }
}

test "these read properly" {
  expect verdict(
    each(
      "THE STRANGER SPLAYS",
      "THE STRANGER PAYS",
      "SING",
      "NEVER EAT YELLOW SNOW",
      "BE BRAVE",
      "ALAS THE ICE MELTS",
      "I AM AN OLD OWL",
      "YOU WERE NOT HERE",
      "SNOW FALLS",
      "WOLVES HOWL AT THE MOON",
      "THE ICE HOTEL SLOWLY MELTED AWAY",
      "SHE CAN NOT SING AND DANCE",
      "HE SINGS AND DANCES",
      "THE KING AND THE QUEEN OF SPRING EAT PEARS AND CREAM",
      "THE KING OF THE CATS SLEEPS",
      "WE SKATE WHILE THE RIVER STAYS FROZEN",
      "AN HOUR PASSES",
      "THE SINGING SHEEP LOVES HER",
      "HER SHEEP LOVE ME",
      "THE FOX AND I ARE IN THE GARDEN",
    )
  ) == "reads"
}

test "a verb agrees with its subject" {
  expect verdict("HE SING") == "fails at SING"
  expect verdict("THE WOLVES SINGS") == "fails at SINGS"
  expect verdict("I IS COLD") == "fails at IS"
  expect verdict("THEY WAS HERE") == "fails at WAS"
  expect verdict("THE KING OF THE CATS SING") == "fails at SING"
  expect verdict("THE KING AND THE QUEEN SINGS") == "fails at SINGS"
  expect verdict("SHE CAN SINGS") == "fails at SINGS"
  expect verdict("HE EATS AND SING") == "fails at SING"
  expect verdict("SANG") == "fails at SANG"
}

test "a noun suits its determiner" {
  expect verdict("OWL SINGS") == "fails at OWL"
  expect verdict("A CATS SING") == "fails at CATS"
  expect verdict("THESE CAT SINGS") == "fails at CAT"
  expect verdict("A MUD FALLS") == "fails at MUD"
  expect verdict("A OWL SINGS") == "fails at OWL"
  expect verdict("AN COLD OWL SINGS") == "fails at COLD"
}

test "a pronoun is in the right case" {
  expect verdict("ME SING") == "fails at ME"
  expect verdict("WE LOVE HE") == "fails at HE"
}

test "a verb gets what it needs after it, and no more" {
  expect verdict("WE ARRIVE THE HOTEL") == "fails at THE"
  expect verdict(each("WE BRING", "SHE IS", "WE SING TO", "WE SING AND", "THE OWL", "THE", ""))
    == "unfinished"
}

test "the first unknown word is named, even if the grammar fails sooner" {
  expect verdict("THE THE STRANGR PLYS") == "unknown STRANGR"
}

test "NOT can follow a modal, but can't begin a command" {
  expect verdict(each("SHE CAN NOT SING", "WE MUST ALSO NOT EVER SING")) == "reads"
  expect verdict(each("NOT SING", "SLOWLY NOT SING", "SING AND THEN NOT DANCE")) == "fails at NOT"
}

test "NOT is read only after a modal or a form of BE, with nothing but adverbs between" {
  words = "O SHE OWLS SING SINGS CAN IS BE AND IF SLOWLY".words().list()
  start = each("", "SING", "SHE CAN SING")
  text = "{start} {words[each(0..words.size)]} {words[each(0..words.size)]} {each("", "SLOWLY")}"
  if verdict("{text} NOT") == "unfinished" {
    expect text.words().list().last_where(word => word != "SLOWLY") is some("CAN" | "IS" | "BE")
  }
}
