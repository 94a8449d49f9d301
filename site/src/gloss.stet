// Says how the hotel reads a sentence, since a melt can turn a verb into a noun without touching
// it.
import ./grammar { Reading }
import ./sentence { Word }
import ./vocabulary { Role, roles }

data Parse { reading: Reading = Reading {}, parts: List<Text> = [] }

// Returns each word's part of speech in one complete reading, if there is one.
pub fn parts_of_speech(sentence: [Word]) -> List<Text>? {
  var parses: List<Parse> = [Parse {}]
  for word in sentence { parses = extended(parses, word) }
  parses.first_where(parse => parse.reading.is_complete())?.parts
}

fn extended(parses: [Parse], word: Word) -> List<Parse> {
  var found = List<Parse>()
  for parse in parses {
    for role in roles(word) {
      reading = parse.reading.follow(role) else continue
      if found.any(other => other.reading == reading) { continue }
      found.push(Parse { reading, parts: parse.parts + [part_of_speech(role)] })
    }
  }

  found
}

table part_of_speech(role: Role) -> Text {
  :determiner(_)                            => "determiner"
  :adjective or :modifier                   => "adjective"
  :noun(_)                                  => "noun"
  :subject_pronoun(_) or :object_pronoun    => "pronoun"
  :verb(_, _) or :modal                     => "verb"
  :adverb or :early_adverb or :place_adverb or :negation => "adverb"
  :interjection                             => "interjection"
  :preposition                              => "preposition"
  :coordinator or :subordinator or :pairing => "conjunction"
}
