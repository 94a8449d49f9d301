// The stamps that the player has earned at The Wayside Inn.
//
// A season can't say when it was closed, or with what help. So unlike the ledger, this keeps the
// verdict itself, which no later clock or record can change.
import json { Json }
import time { Date }
import ./stay { Stay }

pub type Stamp = plain | gold
pub Stamp is Json

data Page { stamp: Stamp? = none, had_help: Bool = false }
Page is Json

pub type GuestBook { pages: Map<Date, Page> = Map() }
  claim every method { loses_nothing(old self, self) }

pub GuestBook is Json

// No stamp is lost or lowered, and no help is forgotten.
spec fn loses_nothing(before: GuestBook, after: GuestBook) -> Bool {
  every date: Date {
    (before.stamp(date) is none or after.stamp(date) is not none)
      and (before.stamp(date) != :gold or after.stamp(date) == :gold)
      and (not before.had_help(date) or after.had_help(date))
  }
}

pub fn GuestBook.new() -> GuestBook {
  claim every date: Date { result.stamp(date) is none and not result.had_help(date) }

  GuestBook {}
}

fn GuestBook.page(self, date: Date) -> Page { @pages.get(date) else Page {} }

pub fn GuestBook.stamp(self, date: Date) -> Stamp? { @page(date).stamp }

// Whether Hint or Reveal the record has ever been used at this date's hotel.
pub fn GuestBook.had_help(self, date: Date) -> Bool { @page(date).had_help }

pub fn GuestBook.note_help(edit self, date: Date) {
  claim every other: Date {
    @stamp(other) == (old self).stamp(other)
      and @had_help(other) == (other == date or (old self).had_help(other))
  }

  @pages[date] = Page { ..@page(date), had_help: true }
}

// The player's own melt has just left their stay like this.
pub fn GuestBook.note_melt(edit self, stay: Stay, today: Date) {
  spec is_earned = stay.hotel.date == today and stay.season.is_over()
  spec is_gold = stay.season.day() == stay.record().day() and not old @had_help(today)
  claim if is_earned {
    @stamp(today) == if is_gold or old @stamp(today) == :gold { Stamp.gold } else { Stamp.plain }
  } else {
    identical(self, old self)
  }

  // Whatever is played, no stamp appears or changes on any date but today.
  claim every date: Date {
    (date == today or @stamp(date) == (old self).stamp(date))
      and @had_help(date) == (old self).had_help(date)
  }

  if stay.hotel.date != today or not stay.season.is_over() { return }
  page = @page(today)
  if page.stamp == :gold { return }
  is_flawless = stay.season.day() >= stay.record().day() and not page.had_help
  @pages[today] = Page { ..page, stamp: if is_flawless { :gold } else { :plain } }
}

fn GuestBook.is_stamped(self, today: Date, days_ago: Int) -> Bool {
  today.plus_days(-days_ago) is some(date) and @stamp(date) is not none
}

// The stamped dates in a row, ending today, or yesterday if today has no stamp yet.
pub fn GuestBook.streak(self, today: Date) -> Int {
  spec from = if @stamp(today) is none { 1 } else { 0 }
  claim result >= 0 and not @is_stamped(today, from + result)
  claim every days_ago in from..from + result { @is_stamped(today, days_ago) }

  latest = if @stamp(today) is none { 1 } else { 0 }
  var count = 0
  while @is_stamped(today, latest + count) { count += 1 }

  count
}
