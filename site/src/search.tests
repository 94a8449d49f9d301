import ./hotels
import ./sentence { from_source, written }
import ./weather { Forecast }

fn best_poem(text: Str, forecast: Str) -> List<Text> {
  longest_from(Season.open(from_source(text), Forecast(forecast))).lines.map(line => written(line))
}

// Tries every letter and word of every sentence that can be reached, with no shortcuts.
fn last_possible_day(opening: Season) -> Int {
  var seasons: List<Season> = [opening]
  loop {
    var next = Map<Text, Season>()
    for season in seasons {
      for index, word in season.sentence() {
        for at in 0..=word.size {
          later = season.after([if at < word.size { :letter(index, at) } else { :word(index) }])
          if later.day() > season.day() { next[written(later.sentence())] = later }
        }
      }
    }

    if next.size == 0 { return seasons[0].day() }
    seasons = next.values()
  }
}

test "a word's lifetime is its longest ladder" {
  var lifetimes = Lifetimes()
  expect from_source("STARTLING STRING MY").map(word => lifetime(word, edit lifetimes)) == [9, 6, 1]
}

test "the search plans for the weather" {
  expect best_poem("SHE SPLAYS", "RLR") == ["SHE SPLAYS", "SHE PLAYS", "HE PLAYS", "HE PAYS"]
  expect best_poem("SHE SPLAYS", "--L") == ["SHE SPLAYS", "SHE PLAYS", "SHE PAYS", "HE PAYS"]
}

test "no season beats a hotel's record" {
  hotel = hotels.all()[each(0..hotels.all().size)]
  expect hotel.search_season.day() == last_possible_day(hotel.opening())
  expect hotel.search_season.is_over()
}

test "taking a hint every day reaches the record" {
  hotel = hotels.all()[each(0..hotels.all().size)]
  var season = hotel.opening()
  while not season.is_over() { season = longest_from(season).back_to(season.day() + 1) }
  expect season.day() == hotel.search_season.day()
}

test "a built-in hotel is found by its sentence, with its own weather" {
  for hotel in hotels.all() {
    expect hotels.for_sentence(written(hotel.search_season.lines[0])) == hotel
  }
}
