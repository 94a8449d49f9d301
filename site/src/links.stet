// What an address asks for, and whether it can have it.
import time { Date }
import ./almanac { first_date }
import ./challenge_code
import ./hotels { Draft, Hotel, most_letters }
import ./season { Season }
import ./sentence { letter_count, written }
import ./venue { Key, Venue }

// What became of a date that an address named.
pub type Booking = open(Date) | shut(Shut)
pub type Shut = not_a_date | before_the_first | not_yet(Date)

// Tomorrow's hotel is open too, since a friend may live further east.
pub fn read_date(text: Str, today: Date) -> Booking {
  spec named = Date.parse(text)
  claim match result {
    :shut(:not_a_date) => named is none
    :shut(:before_the_first) => named is some(date) and date.year < 2027
    :shut(:not_yet(date)) =>
      named == date and date.year >= 2027 and time.days_between(today, date) > 1
    :open(date) => named == date and date.year >= 2027 and time.days_between(today, date) <= 1
  }

  date = Date.parse(text) else return :shut(:not_a_date)
  if date < first_date { return :shut(:before_the_first) }
  if time.days_between(today, date) > 1 { :shut(:not_yet(date)) } else { :open(date) }
}

// A part that the address hasn't got is empty.
pub data Link { date: Text, sentence: Text }

pub fn Link.hotel(self, today: Date) -> Hotel? {
  // A date wins over a sentence, even if it opens nothing.
  claim if @date.is_empty() {
    (result is not none) == (hotels.read_draft(@sentence) is :ready(_))
  } else {
    (result is not none) == (read_date(@date, today) is :open(_))
  }

  claim if result is some(hotel) { hotel.date == Date.parse(@date) }

  if @date.is_empty() { return hotels.for_sentence(@sentence) }
  :open(date) = read_date(@date, today) else return none
  hotels.for_date(date)
}

pub type Objection = to_date(Shut) | to_sentence(Draft)

// Why the link opens no hotel, unless it asks for none.
pub fn Link.objection(self, today: Date) -> Objection? {
  spec booking = read_date(@date, today)
  claim match result {
    some(:to_date(reason)) => not @date.is_empty() and booking == :shut(reason)
    some(:to_sentence(draft)) => @date.is_empty() and hotels.objection_to(@sentence) == draft
    none if @date.is_empty() => hotels.objection_to(@sentence) is none
    none => booking is :open(_)
  }

  if @date.is_empty() { return :to_sentence(try hotels.objection_to(@sentence)) }
  :shut(reason) = read_date(@date, today) else return none
  :to_date(reason)
}

// A link to the hotel that the saves file under this key.
pub fn link_to(key: Key) -> Link {
  match key {
    :dated(date) => Link { date: "{date}", sentence: "" }
    :undated(sentence) => Link { date: "", sentence }
  }
}

pub fn usual_address(venue: Venue) -> Href {
  if venue.date is some(date) {
    "?date={date}"
  } else {
    "?sentence={written(venue.opening.sentence()).lower_ascii()}"
  }
}

// A hotel's usual address, which always has a query, with the player's best there.
pub fn with_challenge(address: Str, venue: Venue, best: Season) -> Text {
  require venue.hosts(best), letter_count(best.lines[0]) <= most_letters

  // It has to suit a text message.
  claim result.size <= address.size + 120

  "{address}&challenge={challenge_code.write(venue, best)}"
}
