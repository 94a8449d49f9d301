// The friends' seasons that this browser has opened, one for each hotel.
//
// Like the ledger, this holds melts and never scores. It's kept apart from the ledger, so that
// opening a challenge has no way to change the player's own season or best.
import json { Json }
import ./season { Season, replay_is_exact }
import ./sentence { Melt }
import ./venue { Key, Venue, keys_tell_hotels_apart }

pub type Challenges { longest: Map<Text, List<Melt>> = Map() }
pub Challenges is Json

pub fn Challenges.new() -> Challenges {
  claim every venue: Venue { result.friend(venue) is none }

  Challenges {}
}

// The friend's season at this hotel, if there's a challenge.
pub fn Challenges.friend(self, venue: Venue) -> Season? {
  claim if result is some(season) { season.continues(venue.opening) }

  venue.opening.after(try @longest.get(venue.key().text()))
}

// The hotels that have a challenge.
pub fn Challenges.keys(self) -> List<Key> { @longest.keys().map(text => Key.read(text)) }

pub fn Challenges.note(edit self, venue: Venue, season: Season) {
  require venue.hosts(season)

  // The hotel keeps the longer of its two challenges, or the earlier on a tie.
  claim @friend(venue) == match old @friend(venue) {
    some(kept) if kept.day() >= season.day() => kept
    else => season
  }

  // No other hotel gains or loses one, even if it has the same sentence.
  claim every other: Venue {
    if other.is_apart_from(venue) { @friend(other) == (old self).friend(other) }
  } by {
    keys_tell_hotels_apart(other, venue)
  }

  if @friend(venue) is some(earlier) and earlier.day() >= season.day() { return }
  proof replay_is_exact(venue.opening, season)
  @longest[venue.key().text()] = season.melts
}
