import ./gloss { parts_of_speech }
import ./hotels
import ./search { longest_from }
import ./season { Season, allowed_melts }
import ./sentence { letter_count, melted }

fn puzzle_after(days: Int) -> (Sentence, Forecast) {
  puzzle_on(first_date.plus_days(days) else panic("it's before the year 10000"))
}

test "every date's hotel is worth playing" {
  set_time_limit(240s)
  built_in = hotels.all().map(hotel => copy hotel.search_season.lines[0])
  for days in 0..rows.size {
    (sentence, week) = puzzle_after(days)
    expect letter_count(sentence) <= 44 and not built_in.has(sentence)
    expect week.days.size == 7 and Set.of(week.days).size == 3

    tomorrows = allowed_melts(sentence, week.on(1)).map(melt => melted(sentence, melt))
    expect Set.of(tomorrows).size >= 3
    expect longest_from(Season.open(sentence, week)).day() >= 12
  }
}

test "no sentence comes twice within 365 dates" {
  var last_seen = Map<Sentence, Int>()
  for days in 0..3 * rows.size {
    (sentence, _) = puzzle_after(days)
    if last_seen.get(sentence) is some(earlier) { expect days - earlier >= 365 }
    last_seen[sentence] = days
  }
}

test "any week of dates has at least five shapes of sentence" {
  shapes = List.filled_by(rows.size + 6, days => parts_of_speech(puzzle_after(days).0))
  for start in 0..rows.size { expect Set.of(shapes[start..start + 7]).size >= 5 }
}
