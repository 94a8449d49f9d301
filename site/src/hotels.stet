// The hotels that there are to keep open.
import time { Date }
import ./almanac { first_date, in_words, puzzle_on }
import ./judge { Fault, find_fault, reads_properly }
import ./search { longest_from }
import ./season { Season, is_allowed }
import ./sentence { Melt, Sentence, from_source, letter_count, parse }
import ./venue { Key, Venue }
import ./weather { Forecast }

// A hotel holds the whole of the season that the search found, and its own sentence and weather are
// read from that. So a record can't be a bare number, or belong to some other sentence. Only The
// Wayside Inn has a date.
pub data Hotel { name: Text, search_season: Season, date: Date? }

pub fn Hotel.title(self) -> Text {
  if @date is some(date) { wayside_title(date) } else { @name }
}

pub fn Hotel.opening(self) -> Season {
  claim result.day() == 1 and @search_season.continues(result)

  @search_season.back_to(1)
}

pub fn Hotel.venue(self) -> Venue {
  claim result.opening == @opening() and result.date == @date

  Venue { opening: @opening(), date: @date }
}

// The record to advertise to a player who has this best, and perhaps a friend's challenge. On a
// tie, the search's season stays, and after it the player's.
pub fn Hotel.record(self, best: Season, friend: Season?) -> Season {
  claim result == match friend {
    some(theirs) if theirs.day() > @search_season.day() and theirs.day() > best.day() => theirs
    else => if best.day() > @search_season.day() { best } else { @search_season }
  }

  claim result.day() >= best.day() and result.day() >= @search_season.day()
  claim if friend is some(theirs) { result.day() >= theirs.day() }

  own = @search_season.or_longer(best)
  if friend is some(theirs) { own.or_longer(theirs) } else { own }
}

// A hotel that hasn't been checked yet. Its melts are only a proposal for a record.
data Plan { name: Text, sentence: Sentence, forecast: Forecast, melts: List<Melt> }

// The searches for these are run when the page is built.
const plans: List<Plan> = [
  plan("The Stranger’s Rest", "THE STRANGER SPLAYS THE STRINGS", "--R--L-"),
  plan("Plover Lodge", "THESE GOLD PLOVERS NEVER SWING THERE", "L-RR-L-"),
  plan("The Bestiary", "FOUR COLD BEASTS FEAST THERE", "-R--L-R"),
  plan("The Brandy House", "THE WAITERS STRAINED BRANDY NEAR THE HEARTHS", "R-L-RRL"),
  plan("The Winter Palace", "THE PRINCESS NEVER BRAIDED YOUR BEARDS", "RRL-RLL"),
  plan("The Haunted Granary", "THE GHOSTS PLANTED WHEAT FOR YOUR CRANES", "-RR-LL-"),
  plan("The Grand Observatory", "MANY SPARKLING PLANETS STARTLED YOUR FRIENDS", "LLR-LRL"),
]

fn plan(name: Str, text: Str, symbols: Str) -> Plan {
  (sentence, forecast) = (from_source(text), Forecast(symbols))
  Plan { name, sentence, forecast, melts: longest_from(opened(sentence, forecast)).melts }
}

// Each record is played through by the rules before it's advertised.
pub fn all() -> List<Hotel> {
  plans.map(it => Hotel {
    name: it.name,
    search_season: opened(it.sentence, it.forecast).after(it.melts),
    date: none,
  })
}

fn opened(sentence: Sentence, forecast: Forecast) -> Season {
  Season.open(sentence, forecast) catch _ { panic("a hotel's sentence has to read properly") }
}

const wayside_name = "The Wayside Inn"

pub fn wayside_title(date: Date) -> Text { "{wayside_name}, {in_words(date)}" }

pub fn venue_on(date: Date) -> Venue {
  require date >= first_date
  claim result.date == date and result.opening.day() == 1
  claim (result.opening.lines[0], result.opening.forecast) == puzzle_on(date)

  (sentence, forecast) = puzzle_on(date)
  Venue { opening: opened(sentence, forecast), date }
}

pub fn for_date(date: Date) -> Hotel {
  require date >= first_date

  // Nothing but the date decides the sentence and the weather.
  claim result.date == date
    and (result.search_season.lines[0], result.search_season.forecast) == puzzle_on(date)

  Hotel { name: wayside_name, search_season: longest_from(venue_on(date).opening), date }
}

// More than this would be too small to read over the door.
pub const most_letters = 44

pub const own_name = "The Carver’s Inn"
const own_weather = "--L-R--"

// What became of a sentence that someone typed.
pub type Draft = uncarvable | too_long | faulty(Sentence, Fault) | frozen_solid | ready(Season)

fn typed_words(text: Str) -> Sentence? {
  parse(text.replace(",", " ").replace(".", " ").replace("!", " "))
}

pub fn read_draft(text: Str) -> Draft {
  // Each verdict is true of the words that were typed.
  spec typed = typed_words(text)
  claim match result {
    :uncarvable => typed is none
    :too_long => typed is some(words) and letter_count(words) > 44
    :faulty(words, fault) => typed == words and fault.is_true_of(words)
    :frozen_solid => typed is some(words)
      and reads_properly(words)
      and every melt: Melt { not is_allowed(words, :cloud, melt) }
    :ready(ready) => ready.day() == 1
      and typed == ready.sentence()
      and letter_count(ready.sentence()) <= 44
      and not ready.is_over()
  }

  sentence = typed_words(text) else return :uncarvable
  if letter_count(sentence) > most_letters { return :too_long }
  if find_fault(sentence) is some(fault) { return :faulty(sentence, fault) }
  opening = opened(sentence, Forecast(own_weather))
  if opening.is_over() { :frozen_solid } else { :ready(opening) }
}

// Why a link's text opens no hotel. A text with no words asks for none, and so isn't at fault.
pub fn objection_to(text: Str) -> Draft? {
  spec has_no_words = typed_words(text) is some([])
  claim (result is none) == (has_no_words or read_draft(text) is :ready(_))
  claim if result is some(draft) { draft == read_draft(text) }

  draft = read_draft(text)
  if draft is :ready(_) | :faulty([], _) { none } else { draft }
}

// Finds the hotel that opens under this sentence, or else builds one.
pub fn for_sentence(text: Str) -> Hotel? {
  claim (result is not none) == (read_draft(text) is :ready(_))
  claim if result is some(hotel) { typed_words(text) == hotel.search_season.lines[0] }

  // Carving a date's words doesn't open that date's hotel.
  claim if result is some(hotel) { hotel.date is none }

  :ready(opening) = read_draft(text) else return none
  for hotel in take all() {
    if hotel.search_season.lines[0] == opening.sentence() { return hotel }
  }

  carvers_inn(opening)
}

pub fn carvers_inn(opening: Season) -> Hotel {
  Hotel { name: own_name, search_season: longest_from(opening), date: none }
}

// The hotel that the saves file under this key, if it's one that was carved.
pub fn carved_venue(key: Key) -> Venue? {
  :undated(text) = key else return none
  :ready(opening) = read_draft(text) else return none
  if plans.any(it => it.sentence == opening.sentence()) { return none }
  Venue { opening, date: none }
}
