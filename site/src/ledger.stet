// What's kept between visits. It holds melts and never scores, and those are played again by the
// rules, so even a ledger that has been edited by hand can only give a real season.
import json { Json }
import ./season { Season }
import ./sentence { Melt, written }

pub data Entry { current: List<Melt> = [], best: List<Melt> = [] }
Entry is Json

// A hotel is known by its opening sentence.
pub data Ledger { last_visited: Text = "", entries: Map<Text, Entry> = Map() }
pub Ledger is Json

pub fn name_of(season: Season) -> Text { written(season.lines[0]) }

fn Ledger.entry(self, opening: Season) -> Entry { @entries.get(name_of(opening)) else Entry {} }

pub fn Ledger.current(self, opening: Season) -> Season {
  claim result.continues(opening)

  opening.after(@entry(opening).current)
}

pub fn Ledger.best(self, opening: Season) -> Season {
  claim result.continues(opening)

  opening.after(@entry(opening).best)
}

pub fn Ledger.note(edit self, season: Season) {
  earlier = @best(season.back_to(1))
  best = if season.day() > earlier.day() { season.melts } else { earlier.melts }
  @entries[name_of(season)] = Entry { current: season.melts, best }
  @last_visited = name_of(season)
}
