// What's kept between visits. It holds melts and never scores, and those are played again by the
// rules, so even a ledger that has been edited by hand can only give a real season.
import json { Json }
import time { Date }
import ./season { Season, replay_is_exact }
import ./sentence { Melt }
import ./venue { Key, Venue, keys_tell_hotels_apart }

pub data Entry { current: List<Melt> = [], best: List<Melt> = [] }
Entry is Json

// Each hotel goes by its key's text. Dates and sentences share one map, so a tab that's still on an
// earlier release keeps the dates' entries when it saves.
pub data Ledger { last_visited: Text = "", entries: Map<Text, Entry> = Map() }
pub Ledger is Json

// The hotels that have been chosen or played at, in the order that they first were.
pub fn Ledger.keys(self) -> List<Key> { @entries.keys().map(text => Key.read(text)) }

pub fn Ledger.last_key(self) -> Key { Key.read(@last_visited) }

pub fn Ledger.latest_date(self) -> Date? {
  @keys().filter_map(key => if key is :dated(date) { date } else { none }).max()
}

fn Ledger.entry(self, venue: Venue) -> Entry { @entries.get(venue.key().text()) else Entry {} }

pub fn Ledger.current(self, venue: Venue) -> Season {
  claim result.continues(venue.opening)

  venue.opening.after(@entry(venue).current)
}

pub fn Ledger.best(self, venue: Venue) -> Season {
  claim result.continues(venue.opening) and result.day() >= @current(venue).day()

  // Only in a ledger that was edited by hand can the current season be the longer.
  entry = @entry(venue)
  venue.opening.after(entry.best).or_longer(venue.opening.after(entry.current))
}

pub fn Ledger.note(edit self, venue: Venue, season: Season) {
  require venue.hosts(season)

  // The hotel will be found just as it was left, and its best is the longer of the two seasons.
  spec old_best = old @best(venue)
  claim @current(venue) == season
  claim @best(venue).day() == max(old_best.day(), season.day())
  claim @best(venue) == if season.day() > old_best.day() { season } else { old_best }

  // Nothing that's done at one hotel costs the player their season or their best at another, even
  // one that has the same sentence.
  claim every other: Venue {
    if other.is_apart_from(venue) {
      @current(other) == (old self).current(other) and @best(other) == (old self).best(other)
    }
  } by {
    keys_tell_hotels_apart(other, venue)
  }

  earlier = @best(venue)
  best = earlier.or_longer(season).melts
  proof replay_is_exact(venue.opening, season)
  proof replay_is_exact(venue.opening, earlier)
  @entries[venue.key().text()] = Entry { current: season.melts, best }
  @last_visited = venue.key().text()
}
