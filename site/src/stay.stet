// The player's stay at one hotel: their season, their best, a friend's challenge, and what the desk
// is saying.
//
// Only this file can make or change a Stay, so no handler can put them out of step.
import ./challenges { Challenges }
import ./hotels { Hotel }
import ./ledger { Ledger }
import ./search { longest_from }
import ./season { Refusal, Season, is_allowed }
import ./sentence { Melt }

// What the front desk has to say about today.
pub type Notice = quiet | refused(Melt, Refusal) | hinted(Melt, last_day: Int)

pub type Stay {
  pub readonly hotel: Hotel,
  pub readonly season: Season,
  pub readonly best: Season,
  pub readonly friend: Season?,
  pub readonly notice: Notice,
}
  // The record on show was set from the sentence that's being played, in the same weather.
  claim @season.opens_like(@hotel.search_season) and @season.opens_like(@best)
  claim if @friend is some(theirs) { @season.opens_like(theirs) }
  claim @best.day() >= @season.day()
  // A refusal is always about today's sentence.
  claim if @notice is :refused(melt, reason) {
    reason.is_true_of(@season.sentence(), @season.weather(), melt)
  }
  // A hint is the next melt of a real season, which lasts to the day that the hint names.
  claim if @notice is :hinted(melt, last_day) {
    any longer: Season { bears_out(longer, @season, melt, last_day) }
  }
  // Wherever the record passed, a hint sees at least as far as it.
  claim if @notice is :hinted(_, last_day)
      and @hotel.record(@best, @friend).passes_through(@season) {
        last_day >= @hotel.record(@best, @friend).day()
      }

spec fn bears_out(longer: Season, today: Season, melt: Melt, last_day: Int) -> Bool {
  longer.continues(today)
    and longer.melts.get(today.melts.size) == melt
    and longer.day() == last_day
}

// Each hotel is found as it was left, whatever challenges have been opened.
pub fn Stay.new(take hotel: Hotel, ledger: Ledger, challenges: Challenges) -> Stay {
  claim result.hotel == hotel and result.season == ledger.current(hotel.venue())
  claim result.best == ledger.best(hotel.venue())
  claim result.friend == challenges.friend(hotel.venue())

  venue = hotel.venue()
  (season, best, friend) = (ledger.current(venue), ledger.best(venue), challenges.friend(venue))
  Stay { hotel, season, best, friend, notice: :quiet }
}

pub fn Stay.record(self) -> Season {
  claim result == @hotel.record(@best, @friend) and result.opens_like(@season)
  claim result.day() >= @best.day() and result.day() >= @season.day()

  @hotel.record(@best, @friend)
}

// Whether the player has outlasted the search, and no friend has outlasted them.
pub fn Stay.holds_record(self) -> Bool {
  claim result == (@record() == @best and @record() != @hotel.search_season)

  @best.day() > @hotel.search_season.day() and @best.day() == @record().day()
}

pub fn Stay.catch_up(edit self, ledger: Ledger, challenges: Challenges) {
  claim @hotel == old @hotel and @season == ledger.current(@hotel.venue())
  claim @best == ledger.best(@hotel.venue())
  claim @friend == challenges.friend(@hotel.venue())

  // What's played at another hotel doesn't interrupt the desk.
  claim if @season == old @season and @record() == old @record() { @notice == old @notice }

  latest = Stay(@hotel, ledger, challenges)
  is_unchanged = latest.season == @season and latest.record() == @record()
  self = if is_unchanged { Stay { ..latest, notice: @notice } } else { latest }
}

// Returns false if the melt is refused.
pub fn Stay.melt(edit self, melt: Melt) -> Bool {
  claim result == is_allowed(old @season.sentence(), old @season.weather(), melt)
  claim if result {
    @season.melts == old @season.melts + [melt] and @notice == :quiet
  } else {
    @season == old @season and @notice is :refused(refused, _) and refused == melt
  }

  claim @hotel == old @hotel and @friend == old @friend
  claim @best == if @season.day() > old @best.day() { @season } else { old @best }

  refusal = @season.melt(melt)
  @best = @best.or_longer(@season)
  @notice = if refusal is some(reason) { :refused(melt, reason) } else { :quiet }
  refusal is none
}

pub fn Stay.go_back_to(edit self, day: Int) {
  require 1 <= day <= @season.day()
  claim @season.lines == (old @season.lines)[..day] and @hotel == old @hotel
  claim @best == old @best and @friend == old @friend

  @season = @season.back_to(day)
  @notice = :quiet
}

pub fn Stay.ask_for_hint(edit self) {
  claim @season == old @season and @hotel == old @hotel and @best == old @best
  claim @friend == old @friend
  claim if @record().passes_through(@season) and @record().day() > @season.day() {
    @notice is :hinted(_, _)
  }

  // Whoever takes a hint is never refused.
  claim if @notice is :hinted(melt, _) { is_allowed(@season.sentence(), @season.weather(), melt) }

  // The record wins a tie, since the search may not find its own way again tomorrow.
  longest = @season.following(@record()).or_longer(longest_from(@season))
  if longest.melts.get(@season.melts.size) is some(next) { @notice = :hinted(next, longest.day()) }
}
