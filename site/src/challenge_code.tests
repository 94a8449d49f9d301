import time { Date }
import ./season { allowed_melts }

fn carved_venue(text: Str) -> Venue {
  hotels.carved_venue(:undated(text)) else panic("it can be played")
}

fn first_venue() -> Venue { hotels.all()[0].venue() }

// The five days that README.md shows.
fn five_days() -> Season {
  first_venue().opening.after([:letter(2, 0), :letter(2, 1), :word(3), :word(3)])
}

// If this fails, links that people have sent no longer open. Mend the code, and leave the test.
test "the codes that this release wrote still read" {
  expect read("cbccdada65c095f9", first_venue()) == five_days()

  date = Date { year: 2027, month: 3, day: 1 }
  season = read("aaca725268c5", hotels.venue_on(date)) else panic("it reads")
  expect season.melts == [:word(0), :word(2)]
}

test "any season comes back from its code, which has only letters and digits" (picks: [u8; 44]) {
  texts = ["the brides strained their brands near the coasts", "{"o ".repeat(42)}go", "she splays"]
  venue = carved_venue(texts[picks[0] % texts.size])
  var season = copy venue.opening
  while season.day() <= picks[1] {
    choices = allowed_melts(season.sentence(), season.weather())
    if choices.is_empty() { break }
    season = season.after([choices[picks[season.day()] % choices.size]])
  }

  code = write(venue, season)
  expect read(code, venue) == season
  expect code.bytes.all(byte => byte is 'a'..='z' | 'A'..='Z' | '0'..='9')
}

test "a code that's cut short, added to or mistyped gives no season" {
  (code, venue) = (write(first_venue(), five_days()), first_venue())
  for at in 0..code.size {
    expect read(code[..at], venue) is none
    expect read(code[..at] + code[at + 1..], venue) is none
    for typo in ["a", "b", "c", "Z", "0", "-", "é"] {
      mistyped = code[..at] + typo + code[at + 1..]
      expect mistyped == code or read(mistyped, venue) is none
      expect read(code + typo, venue) is none
    }
  }
}

test "a code gives no season at another hotel, even one that allows its melts" {
  (date, again) = (Date { year: 2027, month: 1, day: 1 }, Date { year: 2028, month: 1, day: 21 })
  season = hotels.for_date(date).search_season
  venue = hotels.venue_on(date)
  expect hotels.venue_on(again).opening == season.back_to(1)
  expect read(write(venue, season), venue) == season
  expect read(write(venue, season), Venue { ..venue, date: each(some(again), none) }) is none

  (splays, sings) = (carved_venue("she splays"), carved_venue("she sings"))
  expect sings.opening.after([:letter(0, 0)]).day() == 2
  expect read(write(splays, splays.opening.after([:letter(0, 0)])), sings) is none
}

test "melts that the rules forbid give no season, even with the right checksum" {
  venue = first_venue()
  melts = write_melts(five_days().melts + [Melt.word(0)])
  expect read(melts + checksum(venue, melts), venue) is none
}
