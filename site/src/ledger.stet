// What's kept between visits. It holds melts and never scores, and those are played again by the
// rules, so even a ledger that has been edited by hand can only give a real season.
import json { Json }
import ./season { Season, replay_is_exact }
import ./sentence { Melt, text_tells_sentences_apart, written }

pub data Entry { current: List<Melt> = [], best: List<Melt> = [] }
Entry is Json

// A hotel is known by its opening sentence.
pub data Ledger { last_visited: Text = "", entries: Map<Text, Entry> = Map() }
pub Ledger is Json

pub fn name_of(season: Season) -> Text { written(season.lines[0]) }

fn Ledger.entry(self, opening: Season) -> Entry { @entries.get(name_of(opening)) else Entry {} }

pub fn Ledger.current(self, opening: Season) -> Season {
  claim result.continues(opening)

  opening.after(@entry(opening).current)
}

pub fn Ledger.best(self, opening: Season) -> Season {
  claim result.continues(opening) and result.day() >= @current(opening).day()

  // Only in a ledger that was edited by hand can the current season be the longer.
  entry = @entry(opening)
  opening.after(entry.best).or_longer(opening.after(entry.current))
}

pub fn Ledger.note(edit self, season: Season) {
  // The hotel will be found just as it was left, and its best is the longer of the two seasons.
  spec opening = season.back_to(1)
  claim @current(opening) == season
  claim @best(opening).day() == max(old @best(opening).day(), season.day())
  claim @best(opening)
    == if season.day() > old @best(opening).day() { season } else { old @best(opening) }

  // Nothing that's done at one hotel costs the player their season or their best at another.
  claim every other: Season {
    if other.lines[0] != season.lines[0] {
      @current(other) == (old self).current(other) and @best(other) == (old self).best(other)
    }
  } by {
    text_tells_sentences_apart(other.lines[0], season.lines[0])
  }

  earlier = @best(season.back_to(1))
  best = earlier.or_longer(season).melts
  proof replay_is_exact(opening, season)
  proof replay_is_exact(opening, earlier)
  @entries[name_of(season)] = Entry { current: season.melts, best }
  @last_visited = name_of(season)
}
