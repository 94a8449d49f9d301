import ./sentence { from_source, written }

fn opened(text: Str, forecast: Str) -> Season { Season.open(from_source(text), Forecast(forecast)) }

fn poem(season: Season) -> List<Text> { season.lines.map(line => written(line)) }

test "each melt adds a line, and going back takes lines away" {
  season = opened("THE STRANGER SPLAYS", "-").after([:letter(2, 0), :letter(2, 1)])
  expect poem(season) == ["THE STRANGER SPLAYS", "THE STRANGER PLAYS", "THE STRANGER PAYS"]
  expect season.day() == 3 and season.is_over()
  expect poem(season.back_to(2)) == ["THE STRANGER SPLAYS", "THE STRANGER PLAYS"]
  expect not season.back_to(2).is_over()
}

test "a refusal costs no day" {
  var season = opened("THE STRANGER SPLAYS", "L")
  expect season.melt(:letter(1, 2)) == :unreadable(:unknown(1))
  expect season.melt(:letter(2, 0)) == :shaded
  expect season.melt(:word(3)) == :not_there
  expect season.day() == 1
}

test "the middle word melts under either sun" {
  sentence = from_source("OLD GRAY WILD WOLVES HOWL")
  expect allowed_melts(sentence, :left_sun) == [:word(0), :word(1), :word(2)]
  expect allowed_melts(sentence, :right_sun) == [:word(2)]
}

test "the sun can close a hotel that clouds would have kept open" {
  expect opened("THE STRANGER SPLAYS", "L").is_over()
  expect not opened("THE STRANGER SPLAYS", "R").is_over()
  expect opened("THE STRANGER SPLAYS", "RL").after([:letter(2, 0)]).is_over()
}

test "the last word can't melt" { expect opened("GO", "-").is_over() }

test "a replay stops at the first melt that's refused" {
  season = opened("THE STRANGER SPLAYS", "-").after([:letter(2, 0), :word(0), :letter(2, 1)])
  expect season.day() == 2
}

test "a hotel can't open under a sentence that doesn't read" {
  expect opened("THE STRANGER", "-") fails Fault.unfinished(_)
}
