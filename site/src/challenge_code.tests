import ./season { allowed_melts }

fn carved_opening(text: Str) -> Season {
  :ready(opening) = hotels.read_draft(text) else panic("it can be played")
  opening
}

// The five days that README.md shows.
fn five_days() -> Season {
  hotels.all()[0].opening().after([:letter(2, 0), :letter(2, 1), :word(3), :word(3)])
}

// If this fails, links that people have sent no longer open. Mend the code, and leave the test.
test "the codes that this release wrote still read" {
  expect read("cbccdada65c095f9", five_days().back_to(1), none) == five_days()

  date = Date { year: 2027, month: 3, day: 1 }
  season = read("aaca725268c5", hotels.opening_on(date), date) else panic("it reads")
  expect season.melts == [:word(0), :word(2)]
}

test "any season comes back from its code, which has only letters and digits" (picks: [u8; 44]) {
  texts = ["the brides strained their brands near the coasts", "{"o ".repeat(42)}go", "she splays"]
  opening = carved_opening(texts[picks[0] % texts.size])
  var season = copy opening
  while season.day() <= picks[1] {
    choices = allowed_melts(season.sentence(), season.weather())
    if choices.is_empty() { break }
    season = season.after([choices[picks[season.day()] % choices.size]])
  }

  code = write(season, none)
  expect read(code, opening, none) == season
  expect code.bytes.all(byte => byte is 'a'..='z' | 'A'..='Z' | '0'..='9')
}

test "a code that's cut short, added to or mistyped gives no season" {
  (code, opening) = (write(five_days(), none), five_days().back_to(1))
  for at in 0..code.size {
    expect read(code[..at], opening, none) is none
    expect read(code[..at] + code[at + 1..], opening, none) is none
    for typo in ["a", "b", "c", "Z", "0", "-", "é"] {
      mistyped = code[..at] + typo + code[at + 1..]
      expect mistyped == code or read(mistyped, opening, none) is none
      expect read(code + typo, opening, none) is none
    }
  }
}

test "a code gives no season at another hotel, even one that allows its melts" {
  (date, again) = (Date { year: 2027, month: 1, day: 1 }, Date { year: 2028, month: 1, day: 21 })
  season = hotels.for_date(date).search_season
  expect hotels.opening_on(again) == season.back_to(1)
  expect read(write(season, date), season.back_to(1), date) == season
  expect read(write(season, date), season.back_to(1), each(some(again), none)) is none

  (splays, sings) = (carved_opening("she splays"), carved_opening("she sings"))
  expect sings.after([:letter(0, 0)]).day() == 2
  expect read(write(splays.after([:letter(0, 0)]), none), sings, none) is none
}

test "melts that the rules forbid give no season, even with the right checksum" {
  opening = five_days().back_to(1)
  melts = write_melts(five_days().melts + [Melt.word(0)])
  expect read(melts + checksum(name_of(opening), melts), opening, none) is none
}
