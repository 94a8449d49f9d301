// The player's stay at one hotel: their season, the record beside it, and what the desk is saying.
//
// Only this file can make or change a Stay, so no handler can put the three out of step.
import ./hotels { Hotel }
import ./ledger { Ledger }
import ./search { longest_from }
import ./season { Refusal, Season, is_allowed }
import ./sentence { Melt }

// What the front desk has to say about today.
pub type Notice = quiet | refused(Melt, Refusal) | hinted(Melt, last_day: Int)

pub type Stay {
  pub readonly hotel: Hotel,
  pub readonly season: Season,
  pub readonly notice: Notice,
}
  // The record on show was set from the sentence that's being played, in the same weather.
  claim @season.opens_like(@hotel.record)
  // A refusal is always about today's sentence.
  claim if @notice is :refused(melt, reason) {
    reason.is_true_of(@season.sentence(), @season.weather(), melt)
  }
  // A hint is the next melt of a real season, which lasts to the day that the hint names.
  claim if @notice is :hinted(melt, last_day) {
    any longer: Season { bears_out(longer, @season, melt, last_day) }
  }

spec fn bears_out(longer: Season, today: Season, melt: Melt, last_day: Int) -> Bool {
  longer.continues(today)
    and longer.melts.get(today.melts.size) == melt
    and longer.day() == last_day
}

// Each hotel is found as it was left.
pub fn Stay.new(take hotel: Hotel, ledger: Ledger) -> Stay {
  claim result.hotel == hotel and result.season == ledger.current(hotel.opening())

  season = ledger.current(hotel.opening())
  Stay { hotel, season, notice: :quiet }
}

pub fn Stay.catch_up(edit self, ledger: Ledger) {
  claim @hotel == old @hotel and @season == ledger.current(@hotel.opening())

  // What's played at another hotel doesn't interrupt the desk.
  claim if @season == old @season { @notice == old @notice }

  latest = ledger.current(@hotel.opening())
  if latest == @season { return }
  @season = latest
  @notice = :quiet
}

// Returns false if the melt is refused.
pub fn Stay.melt(edit self, melt: Melt) -> Bool {
  claim result == is_allowed(old @season.sentence(), old @season.weather(), melt)
  claim if result {
    @season.melts == old @season.melts + [melt] and @notice == :quiet
  } else {
    @season == old @season and @notice is :refused(refused, _) and refused == melt
  }

  claim @hotel == old @hotel

  refusal = @season.melt(melt)
  @notice = if refusal is some(reason) { :refused(melt, reason) } else { :quiet }
  refusal is none
}

pub fn Stay.go_back_to(edit self, day: Int) {
  require 1 <= day <= @season.day()
  claim @season.lines == (old @season.lines)[..day] and @hotel == old @hotel

  @season = @season.back_to(day)
  @notice = :quiet
}

pub fn Stay.ask_for_hint(edit self) {
  claim @season == old @season and @hotel == old @hotel

  // Whoever takes a hint is never refused.
  claim if @notice is :hinted(melt, _) { is_allowed(@season.sentence(), @season.weather(), melt) }

  longest = longest_from(@season)
  if longest.melts.get(@season.melts.size) is some(next) { @notice = :hinted(next, longest.day()) }
}
