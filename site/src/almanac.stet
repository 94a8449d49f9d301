// The sentence and the week of weather that each date brings.
//
// Every date goes by its place in almanac.txt, which starts again at its end. So no line may ever
// be added, moved or changed: that would change hotels that people have shared and played.
import time { Date }
import ./sentence { Sentence, from_source }
import ./weather { Forecast }

pub const first_date = Date { year: 2027, month: 1, day: 1 }

const listing: Str = embed "almanac.txt"
const rows = listing.lines().map(line => "{line}")

pub fn puzzle_on(date: Date) -> (Sentence, Forecast) {
  require date >= first_date

  row = rows[time.days_between(first_date, date) % rows.size]
  (symbols, some(words)) = row.cut(' ') else panic("a row has a week, and then a sentence")
  (from_source(words), Forecast(symbols))
}

// The page is in English, whatever the device's language is.
pub fn in_words(date: Date) -> Text { "{date.day} {time.month_names[date.month - 1]} {date.year}" }

expect in_words(first_date) == "1 January 2027"
