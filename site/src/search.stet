// Looks for a long season. The search only proposes melts, and the Season plays them by the rules,
// so a mistake here could cost a day but could never make up a record.
import ./season { Season, allowed_melts }
import ./sentence { Letter, Melt, Sentence, Word, melted }
import ./vocabulary { is_known }
import ./weather { Weather }

// This is narrow enough to answer while someone waits.
const usual_width = 150

data Route { sentence: Sentence, melts: List<Melt> = [] }

// For each word that has been looked at, the most days that it could take to melt away.
type Lifetimes = Map<List<Letter>, Int>

// Plays on to closing day, following the `width` most promising sentences from day to day.
pub fn longest_from(season: Season, width: Size = usual_width) -> Season {
  claim result.continues(season)

  season.after(propose_melts(season, width))
}

fn propose_melts(season: Season, width: Size) -> List<Melt> {
  var routes: List<Route> = [Route { sentence: season.sentence() }]
  var lifetimes = Lifetimes(), day = season.day()
  loop {
    var next = one_day_on(routes, season.forecast.on(day))
    if next.is_empty() { return routes[0].melts }
    next.sort_by(route => -route.sentence.sum(word => lifetime(word, edit lifetimes)))
    next.truncate(width)
    routes = next
    day += 1
  }
}

// Two routes to the same sentence on the same day have the same future, so only one is kept.
fn one_day_on(routes: [Route], weather: Weather) -> List<Route> {
  var next = List<Route>(), seen = Set<Sentence>()
  for route in routes {
    for melt in allowed_melts(route.sentence, weather) {
      sentence = melted(route.sentence, melt)
      if seen.add(sentence) { next.push(Route { sentence, melts: route.melts + [melt] }) }
    }
  }

  next
}

// This ignores the grammar and the weather, so STRING lasts 6: STING, SING, SIN, IN, I and gone.
fn lifetime(word: [Letter], edit lifetimes: Lifetimes) -> Int {
  if lifetimes.get(word) is some(days) { return days }
  var days = 1
  for at in 0..word.size {
    shorter = word[..at] + word[at + 1..]
    if is_known(shorter) { days = max(days, 1 + lifetime(shorter, edit lifetimes)) }
  }

  lifetimes[word] = days
  days
}
