import ./sentence { carved }
import ./weather { Forecast }

fn opening() -> Season { Season.open(carved("SHE SPLAYS"), Forecast("-")) }

test "a shorter season is remembered, but doesn't replace the best" {
  var ledger = Ledger {}
  ledger.note(opening().after([:letter(1, 0), :letter(0, 0)]))
  ledger.note(opening().after([:letter(1, 1)]))
  expect written(ledger.best(opening()).sentence()) == "HE PLAYS"
  expect written(ledger.current(opening()).sentence()) == "SHE SLAYS"
}

test "a forged best counts only as far as it's real, and a real one replaces it" {
  var ledger = Ledger {}
  ledger.entries["SHE SPLAYS"] = Entry { best: List.filled(50, Melt.letter(0, 0)) }
  expect ledger.best(opening()).day() == 2
  ledger.note(opening().after([:letter(1, 0), :letter(0, 0)]))
  expect ledger.best(opening()).day() == 3
}

test "a best is never shorter than the current season, even in a forged ledger" {
  var ledger = Ledger {}
  ledger.entries["SHE SPLAYS"] = Entry { current: [:letter(0, 0)] }
  expect ledger.best(opening()).day() == 2
}
