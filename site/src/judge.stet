// Decides whether a sentence reads properly, and if it doesn't, finds the word that's at fault.
import ./grammar { Reading }
import ./sentence { Word }
import ./vocabulary { Role, is_known, roles, takes_an }

// A fault of grammar comes with the ways to read the words before it, from which it's explained.
pub type Fault =
  | unknown(word: Size)
  | misplaced(word: Size, before: List<Reading>)
  | unfinished(before: List<Reading>)

// An unfinished sentence has no one word to blame.
pub fn Fault.word_index(self) -> Size? {
  match self {
    :unknown(word) | :misplaced(word, _) => word
    :unfinished(_) => none
  }
}

// Every way to read these words as the start of a sentence.
pub spec fn readings_of(words: [Word]) -> List<Reading> {
  if words.is_empty() { return [Reading {}] }
  earlier = words[..words.size - 1]
  read_on(readings_of(earlier), earlier.last(), words[words.size - 1])
}

pub fn ways_to_read(words: [Word]) -> List<Reading> {
  claim result == readings_of(words)

  var readings: List<Reading> = [Reading {}]
  for at, word in words { readings = read_on(readings, words[..at].last(), word) }

  readings
}

pub spec fn reads_properly(sentence: [Word]) -> Bool {
  opaque
  sentence.all(word => is_known(word)) and readings_of(sentence).any(way => way.is_complete())
}

// Whether a fault tells the truth: it names the first unknown word, or else the very word at which
// the last reading gave out. The grammar is only blamed if every word is known.
pub spec fn Fault.is_true_of(self, sentence: [Word]) -> Bool {
  is_all_known = sentence.all(word => is_known(word))
  match self {
    :unknown(at) => at < sentence.size
      and not is_known(sentence[at])
      and sentence[..at].all(word => is_known(word))
    :misplaced(at, before) => is_all_known
      and at < sentence.size
      and before == readings_of(sentence[..at])
      and not before.is_empty()
      and readings_of(sentence[..at + 1]).is_empty()
    :unfinished(before) => is_all_known
      and before == readings_of(sentence)
      and not before.is_empty()
      and not before.any(way => way.is_complete())
  }
}

pub fn find_fault(sentence: [Word]) -> Fault? {
  claim (result is none) == reads_properly(sentence)
  claim if result is some(fault) { fault.is_true_of(sentence) }
  claim if sentence.is_empty() { result is not none }

  // Nobody is sent to look for a slip of grammar when it's a word that the hotel doesn't know.
  claim (result is some(:unknown(_))) == sentence.any(word => not is_known(word))

  if sentence.find_where(word => not is_known(word)) is some(at) { return :unknown(at) }

  var readings: List<Reading> = [Reading {}]
  for at, word in sentence {
    invariant readings == readings_of(sentence[..at]) and not readings.is_empty()

    next = read_on(readings, sentence[..at].last(), word)
    if next.is_empty() {
      proof no_reading_comes_back(sentence, at + 1)
      return :misplaced(at, readings)
    }

    readings = next
  }

  if readings.any(way => way.is_complete()) { none } else { :unfinished(readings) }
}

// Once the grammar has failed, no later word can mend it.
proof fn no_reading_comes_back(sentence: [Word], count: Size) {
  require count <= sentence.size, readings_of(sentence[..count]).is_empty()
  claim readings_of(sentence).is_empty()

  if count < sentence.size { no_reading_comes_back(sentence[..sentence.size - 1], count) }
}

spec fn leads_to(readings: [Reading], choices: [Role], next: Reading) -> Bool {
  choices.any(role => readings.any(reading => reading.follow(role) == next))
}

// A word may have several roles, so every reading is carried along until it gives out.
fn read_on(readings: [Reading], previous: read Word?, word: Word) -> List<Reading> {
  claim if readings.is_empty() { result.is_empty() }

  // `readings_of` relies on this too, so no reading may be lost here, or made up.
  spec is_blocked = previous is some(article) and is_wrong_article(article, word)
  claim every way: Reading {
    result.has(way) == (not is_blocked and leads_to(readings, roles(word), way))
  }

  var found = List<Reading>()
  if readings.is_empty() or previous is some(article) and is_wrong_article(article, word) {
    return found
  }

  choices = roles(word)
  for i, role in choices {
    invariant every way: Reading { found.has(way) == leads_to(readings, choices[..i], way) }

    spec earlier = found
    for j, reading in readings {
      invariant every way: Reading {
        found.has(way) == (earlier.has(way) or readings[..j].any(it => it.follow(role) == way))
      }

      if reading.follow(role) is some(next) and not found.has(next) { found.push(next) }
    }
  }

  found
}

pub fn is_wrong_article(article: Word, next: Word) -> Bool {
  match article {
    ['A'] => takes_an(next)
    ['A', 'N'] => not takes_an(next)
    else => false
  }
}
