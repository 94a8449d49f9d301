// A sentence, and what one melt does to it. Nothing here knows about grammar or the weather.
import json { Json }

pub type Letter = u8 where 'A' <= it <= 'Z'
pub type Word = List<Letter> where it.size >= 1
pub type Sentence = List<Word>

// A melt names a word by its place in the sentence, and a letter by its place in that word.
pub type Melt = letter(word: Size, at: Size) | word(word: Size)
pub Melt is Json

pub fn Melt.word_index(self) -> Size {
  match self {
    :letter(word, _) | :word(word) => word
  }
}

// Whether the sentence has the letter or the word that this melt names.
pub fn Melt.fits(self, sentence: [Word]) -> Bool {
  match self {
    :letter(word, at) => word < sentence.size and at < sentence[word].size
    :word(word) => word < sentence.size
  }
}

// The rules trust `fits`, so it mustn't put any piece of the sentence out of reach.
pub proof fn every_piece_fits(sentence: [Word], word: Size, at: Size) {
  require word < sentence.size, at < sentence[word].size
  claim Melt.word(word).fits(sentence) and Melt.word(word).word_index() == word
  claim Melt.letter(word, at).fits(sentence) and Melt.letter(word, at).word_index() == word
}

// The letters that this melt takes, as a range of all the sentence's letters, without its spaces.
pub fn Melt.span(self, sentence: [Word]) -> (Int, Int) {
  require @fits(sentence)

  start = letter_count(sentence[..@word_index()])
  match self {
    :letter(_, at) => (start + at, start + at + 1)
    :word(word) => (start, start + sentence[word].size)
  }
}

pub fn letter_count(sentence: [Word]) -> Int { sentence.sum(word => word.size) }

// The same count for proofs, where it can't overflow.
pub spec fn letters_in(sentence: [Word]) -> Int { sentence.sum(word => word.size) }

spec fn letters_of(sentence: [Word]) -> [Letter] { sentence.flat_map(word => word) }

// The brief's rule: one whole word has gone, or one letter has, and the rest is as it was.
pub spec fn is_one_melt(before: [Word], melt: Melt, after: [Word]) -> Bool {
  index = melt.word_index()
  melt.fits(before) and match melt {
    :letter(_, at) if before[index].size > 1 => after.size == before.size
      and after[index] == before[index][..at] + before[index][at + 1..]
      and every other in 0..before.size { other == index or after[other] == before[other] }
    else => after == before[..index] + before[index + 1..]
  }
}

pub fn melted(sentence: [Word], melt: Melt) -> Sentence {
  require melt.fits(sentence)
  claim is_one_melt(sentence, melt, result)

  // A day can't pass for free, so no hotel stays open forever.
  claim letter_count(result) < letter_count(sentence)

  var words: Sentence = sentence
  match melt {
    :letter(word, at) if sentence[word].size > 1 => _ = words[word].remove(at)
    else => _ = words.remove(melt.word_index())
  }

  words
}

// Nothing is reordered: a melt leaves one gap in the letters, and those on either side close up.
pub proof fn nothing_is_reordered(before: [Word], melt: Melt, after: [Word]) {
  require is_one_melt(before, melt, after)

  spec gap = melt.span(before)
  claim letters_of(after) == letters_of(before)[..gap.0] + letters_of(before)[gap.1..]

  index = melt.word_index()
  letters_split(before, index)
  if after.size == before.size { letters_split(after, index) }
}

proof fn letters_split(sentence: [Word], index: Size) {
  require index < sentence.size

  spec earlier = sentence[..index]
  spec later = sentence[index + 1..]
  claim letters_of(sentence) == letters_of(earlier) + sentence[index] + letters_of(later)
  claim letters_of(earlier).size == earlier.sum(word => word.size)
}

// Reads words in either case. Returns none if there's anything but the letters A to Z and spaces.
pub fn parse(text: Str) -> Sentence? {
  var words = Sentence()
  for spelling in text.upper_ascii().words() {
    var letters = List<Letter>()
    for byte in spelling.bytes { letters.push(try Letter.of(byte)) }
    words.push(try Word.of(letters))
  }

  words
}

// For a sentence that's written in the source.
pub fn from_source(text: Str) -> Sentence {
  parse(text) else panic("a sentence in the source has only A to Z")
}

pub fn spell(letters: [Letter]) -> Text {
  claim result.bytes == letters

  var text = ""
  for letter in letters { text.push(letter) }
  text
}

// The words in their order, with a space between each and the next.
pub spec fn spaced(sentence: [Word]) -> [u8] {
  last = sentence.last() else return []
  if sentence.size == 1 { last } else { spaced(sentence[..sentence.size - 1]) + " " + last }
}

pub fn written(sentence: [Word]) -> Text {
  claim result.bytes == spaced(sentence)

  spellings = sentence.map(word => spell(word))
  proof joining_spaces(spellings, sentence)
  spellings.join(" ")
}

proof fn joining_spaces(spellings: [Text], sentence: [Word]) {
  require spellings.size == sentence.size
  require every i in 0..sentence.size { spellings[i].bytes == sentence[i] }
  claim spellings.join(" ") == spaced(sentence)

  if sentence.size > 0 {
    joining_spaces(spellings[..sentence.size - 1], sentence[..sentence.size - 1])
  }
}

// No two sentences are written alike, so a hotel can be known by its text.
pub proof fn text_tells_sentences_apart(one: [Word], other: [Word]) {
  claim if spaced(one) == spaced(other) { one == other }

  spaces_part_the_words(one)    // A sentence's text splits back into its words.
  spaces_part_the_words(other)  // So the same text splits into the words of both.
}

proof fn spaces_part_the_words(sentence: [Word]) {
  spec parts = spaced(sentence).parts(' ')
  claim spaced(sentence).is_empty() == sentence.is_empty()
  claim if sentence.size > 0 {
    parts.size == sentence.size and every i in 0..parts.size { parts[i] == sentence[i] }
  }

  if sentence.last() is some(last) {
    earlier = sentence[..sentence.size - 1]
    spaces_part_the_words(earlier)
  }
}

// A word that comes more than once is told from its twins by its number.
pub fn name_word(sentence: [Word], at: Size) -> Text {
  require at < sentence.size

  spec numbered = "{spell(sentence[at])} (word {at + 1})"
  claim result == spell(sentence[at]) or result == numbered
  claim every other in 0..sentence.size {
    if other != at and sentence[other] == sentence[at] { result == numbered }
  }

  word = sentence[at]
  has_twin = sentence[..at].has(word) or sentence[at + 1..].has(word)
  if has_twin { "{spell(word)} (word {at + 1})" } else { spell(word) }
}

pub fn Melt.describe(self, sentence: [Word]) -> Text {
  require @fits(sentence)

  name = name_word(sentence, @word_index())
  match self {
    :letter(word, at) => "{Char(sentence[word][at])}, letter {at + 1} of {name}"
    :word(_) => "the word {name}"
  }
}
