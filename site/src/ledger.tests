import ./sentence { from_source, written }
import ./weather { Forecast }

fn opening() -> Season { Season.open(from_source("SHE SPLAYS"), Forecast("-")) }

fn venue(date: Date? = none) -> Venue { Venue { opening: opening(), date } }

test "a shorter season is remembered, but doesn't replace the best" {
  var ledger = Ledger {}
  ledger.note(venue(), opening().after([:letter(1, 0), :letter(0, 0)]))
  ledger.note(venue(), opening().after([:letter(1, 1)]))
  expect written(ledger.best(venue()).sentence()) == "HE PLAYS"
  expect written(ledger.current(venue()).sentence()) == "SHE SLAYS"
}

test "two dates and a carved hotel that share a sentence each keep their own season" {
  dates = [Date.of(2027, 1, 1), Date.of(2028, 1, 21), none]
  melts: List<Melt> = [:letter(1, 0), :letter(1, 1), :letter(0, 0)]
  var ledger = Ledger {}
  for i, date in dates { ledger.note(venue(date: date), opening().after(melts[..=i])) }
  expect dates.map(date => ledger.current(venue(date: date)).day()) == [2, 3, 4]
  expect dates.map(date => ledger.best(venue(date: date)).day()) == [2, 3, 4]
}

test "a forged best counts only as far as it's real, and a real one replaces it" {
  var ledger = Ledger {}
  ledger.entries["SHE SPLAYS"] = Entry { best: List.filled(50, Melt.letter(0, 0)) }
  expect ledger.best(venue()).day() == 2
  ledger.note(venue(), opening().after([:letter(1, 0), :letter(0, 0)]))
  expect ledger.best(venue()).day() == 3
}

test "a best is never shorter than the current season, even in a forged ledger" {
  var ledger = Ledger {}
  ledger.entries["SHE SPLAYS"] = Entry { current: [:letter(0, 0)] }
  expect ledger.best(venue()).day() == 2
}
