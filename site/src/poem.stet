// The poem of closing day, which has a line for every sentence that the hotel displayed.
import ./season { Season }
import ./sentence { Melt, Word, spell }

// A line, cut around the part that had melted by the next day.
pub data Verse { before: Text, melting: Text = "", after: Text = "" }

pub fn verses(season: Season) -> List<Verse> {
  claim result.size == season.day()

  List.filled_by(season.day(), i => {
    line = season.lines[i]
    if season.melts.get(i) is some(melt) {
      cut_around(line, melt)
    } else {
      Verse { before: "{in_sentence_case(line)}." }
    }
  })
}

fn cut_around(line: [Word], melt: Melt) -> Verse {
  text = "{in_sentence_case(line)},"

  // A span counts only letters, and there's a space after each earlier word.
  (first, last) = melt.span(line)
  (from, to) = (first + melt.word_index(), last + melt.word_index())
  Verse { before: text[..from], melting: text[from..to], after: text[to..] }
}

pub fn in_sentence_case(line: [Word]) -> Text {
  text = line.map(word => if word == ['I'] { "I" } else { spell(word).lower_ascii() }).join(" ")
  initial = text.first_bytes(1)
  initial.upper_ascii() + text[initial.size..]
}

// Every hotel opens on the first day of spring. None has letters enough to last past May.
pub fn date_of(day: Int) -> Text {
  match day {
    1..=11 => "{day + 20} March"
    12..=41 => "{day - 11} April"
    else => "{day - 41} May"
  }
}

pub fn dates(season: Season) -> Text {
  if season.day() == 1 { date_of(1) } else { "{date_of(1)} to {date_of(season.day())}" }
}

pub fn as_text(title: Str, season: Season) -> Text {
  lines = verses(season).map(verse => verse.before + verse.melting + verse.after)
  "{title}\n{dates(season)}\n\n{lines.join("\n")}\n"
}
