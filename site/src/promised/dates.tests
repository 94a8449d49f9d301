// A date gives the same sentence and weather in every release. If a test here fails, put the
// almanac back as it was, and leave the test alone.
import codec
import json
import sha256
import time { Date }
import ../almanac { first_date, puzzle_on }
import ../guest_book { GuestBook }
import ../hotels
import ../ledger { Ledger }
import ../sentence { written }

fn row_for(date: Date) -> Text {
  (sentence, week) = puzzle_on(date)
  "{week.days.map(day => "{day.symbol}").join("")} {written(sentence)}"
}

test "these dates keep their weather and their sentence" {
  (date, row) = each(
    ("2027-01-01", "--RR--L CLEAR THE TABLES AND BRING THE CARDS"),
    ("2027-03-01", "LLRRR-- THE SPARKS ARE STREAMING FROM THE HEARTHS"),
    ("2028-02-29", "-RLR-L- THE RANGERS TRACKED THE STAGS TO THE STREAM"),
    ("9999-12-31", "---L-RR THE ARCHERS HEATED THEIR SPEARS IN THE COALS"),
  )
  expect row_for(Date.parse(date) else panic("it's a date")) == row
}

test "so does every date of the first ten years" {
  dates = first_date.through(Date { year: 2036, month: 12, day: 31 })
  expect codec.hex(sha256.sha256(dates.map(date => "{row_for(date)}\n").join("")))
    == "238ef4f0d1f048ffa32743cb9b58b2793fab61b4057af02e5310c80d1c4a0d28"
}

test "a date's season and stamp that this release saved come back whole" {
  ledger = json.decode<Ledger>(`{"entries":{"2027-01-01":{"best":[{"letter":[2,2]}]}}}`)
  best = ledger.best(hotels.venue_on(first_date))
  expect written(best.sentence()) == "CLEAR THE TALES AND BRING THE CARDS"

  book = json.decode<GuestBook>(`{"pages":{"2027-01-01":{"stamp":"gold","had_help":true}}}`)
  expect book.stamp(first_date) == :gold and book.had_help(first_date)
}
