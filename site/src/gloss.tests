import ./sentence { from_source }

fn gloss(text: Str) -> Text? { (try parts_of_speech(from_source(text))).join(" ") }

expect gloss("THE STRANGER PLAYS STINGS") == "determiner noun verb noun"
expect gloss("THE STRANGER PLAY STINGS") == "determiner adjective noun verb"

expect gloss("O SING TO HER AND NEVER STOP")
  == "interjection verb preposition pronoun conjunction adverb verb"

expect gloss("THE STRANGER") is none
