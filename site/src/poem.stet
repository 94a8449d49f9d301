// The poem of closing day, which has a line for every sentence that the hotel displayed.
import ./season { Season }
import ./sentence { Melt, Word, spaced, spell }

// A line, cut around the part that had melted by the next day.
pub data Verse { before: Text, melting: Text = "", after: Text = "" }

// Whether a text is what was carved, with only its capitals changed.
spec fn reads_as(text: [u8], carving: [u8]) -> Bool {
  text.size == carving.size and every i in 0..text.size { text[i].upper_ascii() == carving[i] }
}

// The sentence that was displayed after this many melts. Only the last one has a full stop.
spec fn punctuated(season: Season, i: Int) -> [u8] {
  spaced(season.lines[i]) + if i + 1 < season.day() { "," } else { "." }
}

// The place matters as well as the spelling, since a line may have the same letter or word twice.
spec fn Verse.picks_out(self, line: [Word], melt: Melt) -> Bool {
  start = start_of(line, melt.word_index())
  match melt {
    :letter(word, at) => @before.size == start + at and reads_as(@melting, [line[word][at]])
    :word(word) => @before.size == start and reads_as(@melting, line[word])
  }
}

spec fn start_of(line: [Word], word: Size) -> Int {
  if word == 0 { 0 } else { spaced(line[..word]).size + 1 }
}

pub fn verses(season: Season) -> List<Verse> {
  // It has every sentence that was displayed, whole and in order, and nothing else.
  claim result.size == season.day()
  claim every i, verse in result {
    reads_as(verse.before + verse.melting + verse.after, punctuated(season, i))
  }

  // What's picked out in a line is what melted from it.
  claim every i, melt in season.melts { result[i].picks_out(season.lines[i], melt) }
  claim result[season.melts.size].melting.is_empty()

  List.filled_by(season.day(), i => {
    line = season.lines[i]
    if season.melts.get(i) is some(melt) {
      cut_around(line, melt)
    } else {
      Verse { before: "{in_sentence_case(line)}." }
    }
  })
}

fn cut_around(line: [Word], melt: Melt) -> Verse {
  require melt.fits(line)
  claim result.picks_out(line, melt)

  proof word_is_at_its_start(line, melt.word_index())
  text = "{in_sentence_case(line)},"

  // A span counts only letters, and there's a space after each earlier word.
  (first, last) = melt.span(line)
  (from, to) = (first + melt.word_index(), last + melt.word_index())
  Verse { before: text[..from], melting: text[from..to], after: text[to..] }
}

proof fn word_is_at_its_start(line: [Word], word: Size) {
  require word < line.size
  claim start_of(line, word) == line[..word].sum(earlier => earlier.size) + word
  claim appears_at(spaced(line), line[word], start_of(line, word))

  if word + 1 < line.size {
    word_is_at_its_start(line[..line.size - 1], word)
  } else if word > 0 {
    word_is_at_its_start(line[..word], word - 1)
  }
}

pub fn in_sentence_case(line: [Word]) -> Text {
  claim reads_as(result, spaced(line))

  words = line.map(word => if word == ['I'] { "I" } else { spell(word).lower_ascii() })
  proof joining_keeps_the_words(words, line)
  text = words.join(" ")
  initial = text.first_bytes(1)
  initial.upper_ascii() + text[initial.size..]
}

proof fn joining_keeps_the_words(words: [Text], line: [Word]) {
  require words.size == line.size, every i in 0..line.size { reads_as(words[i], line[i]) }
  claim reads_as(words.join(" "), spaced(line))

  if line.size > 0 {
    joining_keeps_the_words(words[..line.size - 1], line[..line.size - 1])
  }
}

// Every hotel opens on the first day of spring. None has letters enough to last past May.
pub fn date_of(day: Int) -> Text {
  match day {
    1..=11 => "{day + 20} March"
    12..=41 => "{day - 11} April"
    else => "{day - 41} May"
  }
}

pub fn dates(season: Season) -> Text {
  if season.day() == 1 { date_of(1) } else { "{date_of(1)} to {date_of(season.day())}" }
}

// The sentences of the first so many days, each on a line of its own.
spec fn recital(season: Season, days: Int) -> [u8] {
  require days <= season.day()

  if days <= 0 {
    []
  } else {
    recital(season, days - 1) + punctuated(season, days - 1) + "\n"
  }
}

pub fn as_text(title: Str, season: Season) -> Text {
  // The copy has the whole poem too.
  spec heading = "{title}\n{dates(season)}\n\n"
  claim result.starts_with(heading)
  claim reads_as(result.bytes[heading.size..], recital(season, season.day()))

  lines = verses(season).map(verse => verse.before + verse.melting + verse.after)
  proof joining_keeps_the_lines(lines, season)
  "{title}\n{dates(season)}\n\n{lines.join("\n")}\n"
}

proof fn joining_keeps_the_lines(lines: [Text], season: Season) {
  require 1 <= lines.size <= season.day()
  require every i in 0..lines.size { reads_as(lines[i], punctuated(season, i)) }
  claim reads_as(lines.join("\n") + "\n", recital(season, lines.size))

  if lines.size > 1 { joining_keeps_the_lines(lines[..lines.size - 1], season) }
}
