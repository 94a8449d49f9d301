// The hotels, seasons and links that the tests share. player.tests has the steps that play them.
import time { Date }
import ./hotels { Hotel }
import ./season { Season, allowed_melts }

pub fn hotel_under(text: Str) -> Hotel {
  hotels.for_sentence(text) else panic("the sentence can be played")
}

// A link to a sentence's hotel, as someone might type it.
pub fn typed_link(text: Str) -> Text { "/?sentence={text.replace(" ", "+")}" }

// Takes a whole word wherever it can, and so closes the hotel soon.
pub fn hasty(record: Season) -> Season {
  var season = record.back_to(1)
  loop {
    choices = allowed_melts(season.sentence(), season.weather())
    season =
      season.after([choices.first_where(it => it is :word(_)) else choices.first() else break])
  }

  expect season.day() < record.day()
  season
}

// The first hotel, The Stranger's Rest.
pub const strangers = "/?sentence=the%20stranger%20splays%20the%20strings"

// These melts close it on day 5, as README.md shows.
pub const strangers_short_way: List<Text> = [
  "S, letter 1 of SPLAYS",
  "L, letter 2 of PLAYS",
  "the word THE (word 4)",
  "the word STRINGS",
]

// People keep links, so each challenge in this file must always open.
pub const five_day_challenge = "{strangers}&challenge=cbccdada65c095f9"

// A page's clock starts on this date, at 09:00 UTC.
pub const first_of_march = Date { year: 2027, month: 3, day: 1 }
pub const march_hotel = "/?date=2027-03-01"

// The season that the search finds for this day of March 2027.
pub fn march(day: Int) -> Season { hotels.for_date(first_of_march.with_day(day)).search_season }

// These melts close 1 March's hotel on day 8.
pub const march_short_way: List<Text> = [
  "the word THE (word 1)",
  "the word STREAMING",
  "the word FROM",
  "the word THE",
  "R, letter 4 of HEARTHS",
  "S, letter 1 of SPARKS",
  "P, letter 1 of PARKS",
]

pub const eight_day_challenge = "{march_hotel}&challenge=aacacacaceabab3c1f2178"

// A carved hotel whose record can be beaten.
pub const brides = "/?sentence=the+brides+strained+their+brands+near+the+coasts"

// The search finds 17 days there, and these melts last 19.
pub const brides_long_way: List<Text> = [
  "R, letter 2 of BRANDS",
  "S, letter 5 of BANDS",
  "B, letter 1 of BRIDES",
  "the word THE (word 7)",
  "N, letter 3 of BAND",
  "B, letter 1 of BAD",
  "the word AD",
  "the word THEIR",
  "T, letter 1 of THE",
  "E, letter 4 of RIDES",
  "S, letter 4 of RIDS",
  "S, letter 4 of COASTS",
  "O, letter 2 of COATS",
  "the word RID",
  "the word CATS",
  "S, letter 1 of STRAINED",
  "T, letter 1 of TRAINED",
  "the word NEAR",
]

pub const nineteen_day_challenge = "/?sentence=the%20brides%20strained%20their%20brands%20near%20the%20coasts&challenge=ecefbbgaedebeadaabbebeeeecbadabbbbcaf0347a6f"
