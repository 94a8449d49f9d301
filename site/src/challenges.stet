// The friends' seasons that this browser has opened, one for each hotel.
//
// Like the ledger, this holds melts and never scores. It's kept apart from the ledger, so that
// opening a challenge has no way to change the player's own season or best.
import json { Json }
import time { Date }
import ./ledger { name_of }
import ./season { Season, replay_is_exact }
import ./sentence { Melt }

pub type Challenges { longest: Map<Text, List<Melt>> = Map() }
pub Challenges is Json

pub fn Challenges.new() -> Challenges {
  claim every opening: Season, date: Date? { result.friend(opening, date) is none }

  Challenges {}
}

// The friend's season at this hotel, if there's a challenge.
pub fn Challenges.friend(self, opening: Season, date: Date?) -> Season? {
  claim if result is some(season) { season.continues(opening) }

  opening.after(try @longest.get(name_of(opening, date: date)))
}

// The hotels that have a challenge, named as in the ledger.
pub fn Challenges.names(self) -> List<Text> { @longest.keys() }

pub fn Challenges.note(edit self, season: Season, date: Date?) {
  // The hotel keeps the longer of its two challenges, or the earlier on a tie.
  spec opening = season.back_to(1)
  claim @friend(opening, date) == match old @friend(opening, date) {
    some(kept) if kept.day() >= season.day() => kept
    else => season
  }

  // No other hotel gains or loses one, even if it has the same sentence.
  claim every other: Season, other_date: Date? {
    if other_date != date or date is none and other.lines[0] != season.lines[0] {
      @friend(other, other_date) == (old self).friend(other, other_date)
    }
  } by {
    ledger.names_tell_hotels_apart(other, other_date, season, date)
  }

  if @friend(season.back_to(1), date) is some(earlier) and earlier.day() >= season.day() { return }
  proof replay_is_exact(opening, season)
  @longest[name_of(season, date: date)] = season.melts
}
