// Which hotel is which.
import time { Date }
import ./season { Season }
import ./sentence { text_tells_sentences_apart, written }

// A hotel as it stands on opening day, which is all that the saves and the links know it by. Only
// The Wayside Inn has a date. Unlike a Hotel, this takes no search, so it's cheap to list many.
pub data Venue { opening: Season, date: Date? } where opening.day() == 1

pub fn Venue.hosts(self, season: Season) -> Bool {
  claim result == season.opens_like(@opening)

  season.lines[0] == @opening.lines[0] and season.forecast == @opening.forecast
}

// Dates are different hotels even if they share a sentence. The rest go by their sentence.
pub spec fn Venue.is_apart_from(self, other: Venue) -> Bool {
  @date != other.date or @date is none and @opening.lines[0] != other.opening.lines[0]
}

// What the saves file a hotel under. One that's read back may have been edited by hand, so it
// needn't lead to any hotel.
pub type Key = dated(Date) | undated(sentence: Text)

pub fn Venue.key(self) -> Key {
  if @date is some(date) { :dated(date) } else { :undated(written(@opening.lines[0])) }
}

// The saves and a challenge's checksum hold this text, so it must never change.
pub fn Key.text(self) -> Text {
  match self {
    :dated(date) => "{date}"
    :undated(sentence) => sentence
  }
}

pub fn Key.read(text: Str) -> Key {
  if Date.parse(text) is some(date) { :dated(date) } else { :undated(text) }
}

pub proof fn keys_tell_hotels_apart(one: Venue, other: Venue) {
  claim if one.is_apart_from(other) { one.key().text() != other.key().text() }

  text_tells_sentences_apart(one.opening.lines[0], other.opening.lines[0])
}
