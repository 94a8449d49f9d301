// What's kept between visits. It holds melts and never scores, and those are played again by the
// rules, so even a ledger that has been edited by hand can only give a real season.
import json { Json }
import time { Date }
import ./season { Season, replay_is_exact }
import ./sentence { Melt, text_tells_sentences_apart, written }

pub data Entry { current: List<Melt> = [], best: List<Melt> = [] }
Entry is Json

// A hotel is known by its date if it has one, and otherwise by its opening sentence. Both kinds
// share one map, so a tab that's still on an earlier release keeps the dates' entries when it
// saves.
pub data Ledger { last_visited: Text = "", entries: Map<Text, Entry> = Map() }
pub Ledger is Json

pub fn name_of(season: Season, date: Date? = none) -> Text {
  if date is some(day) { "{day}" } else { written(season.lines[0]) }
}

pub proof fn names_tell_hotels_apart(
  one: Season,
  one_date: Date?,
  other: Season,
  other_date: Date?,
) {
  claim if name_of(one, date: one_date) == name_of(other, date: other_date) {
    one_date == other_date and (one_date is not none or one.lines[0] == other.lines[0])
  }

  text_tells_sentences_apart(one.lines[0], other.lines[0])
}

fn Ledger.entry(self, opening: Season, date: Date?) -> Entry {
  @entries.get(name_of(opening, date: date)) else Entry {}
}

pub fn Ledger.current(self, opening: Season, date: Date? = none) -> Season {
  claim result.continues(opening)

  opening.after(@entry(opening, date).current)
}

pub fn Ledger.best(self, opening: Season, date: Date? = none) -> Season {
  claim result.continues(opening) and result.day() >= @current(opening, date: date).day()

  // Only in a ledger that was edited by hand can the current season be the longer.
  entry = @entry(opening, date)
  opening.after(entry.best).or_longer(opening.after(entry.current))
}

pub fn Ledger.note(edit self, season: Season, date: Date? = none) {
  // The hotel will be found just as it was left, and its best is the longer of the two seasons.
  spec opening = season.back_to(1)
  spec old_best = old @best(opening, date: date)
  claim @current(opening, date: date) == season
  claim @best(opening, date: date).day() == max(old_best.day(), season.day())
  claim @best(opening, date: date) == if season.day() > old_best.day() { season } else { old_best }

  // Nothing that's done at one hotel costs the player their season or their best at another, even
  // one that has the same sentence.
  claim every other: Season, other_date: Date? {
    if other_date != date or date is none and other.lines[0] != season.lines[0] {
      @current(other, date: other_date) == (old self).current(other, date: other_date)
        and @best(other, date: other_date) == (old self).best(other, date: other_date)
    }
  } by {
    names_tell_hotels_apart(other, other_date, season, date)
  }

  earlier = @best(season.back_to(1), date: date)
  best = earlier.or_longer(season).melts
  proof replay_is_exact(opening, season)
  proof replay_is_exact(opening, earlier)
  @entries[name_of(season, date: date)] = Entry { current: season.melts, best }
  @last_visited = name_of(season, date: date)
}
