fn after(text: Str, melt: Melt) -> Text { written(melted(from_source(text), melt)) }

expect after("THE STRANGER SPLAYS", :letter(2, 0)) == "THE STRANGER PLAYS"
expect after("THE STRANGER SPLAYS", :letter(1, 7)) == "THE STRANGE SPLAYS"
expect after("THE STRANGER SPLAYS", :word(1)) == "THE SPLAYS"

test "a word's only letter takes the word with it" {
  expect after("I SING", :letter(0, 0)) == "SING"
  expect after("I", :letter(0, 0)) == ""
}

test "a melt fits only what's there" {
  sentence = from_source("WE GO")
  expect Melt.letter(1, 1).fits(sentence) and Melt.word(1).fits(sentence)
  expect not Melt.letter(1, 2).fits(sentence) and not Melt.word(2).fits(sentence)
}

test "only letters and spaces are read" {
  expect parse("  the Ice\tmelts ").map(words => written(words)) == "THE ICE MELTS"
  expect parse(each("ICE MELTS.", "CAFÉ", "4 CATS", "IT'S")) is none
}

test "no two pieces of a sentence are described alike" (picks: [u8; 5]) {
  sentence = from_source(picks.map(pick => ["A", "THE", "THEE"][pick % 3]).join(" "))
  var descriptions = Set<Text>()
  for index, word in sentence {
    expect descriptions.add(Melt.word(index).describe(sentence))
    for at in 0..word.size {
      expect descriptions.add(Melt.letter(index, at).describe(sentence))
    }
  }
}

test "a melt cuts its span out of the letters, and reorders none" (sentence: Sentence) {
  letters = written(sentence).replace(" ", "")
  for index, word in sentence {
    for melt in [Melt.word(index), Melt.letter(index, 0), Melt.letter(index, word.size - 1)] {
      (from, to) = melt.span(sentence)
      expect written(melted(sentence, melt)).replace(" ", "") == letters[..from] + letters[to..]
    }
  }
}
