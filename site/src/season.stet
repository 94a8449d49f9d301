// One spring at one hotel: every sentence that it has displayed, and the melts between them.
//
// Only this file can make or change a Season, so whatever holds one holds a real sequence of melts.
// That's why the player's game, their best and the advertised record are all Seasons.
import ./judge { Fault, find_fault, reads_properly }
import ./sentence { Melt, Sentence, Word, is_one_melt, letters_in, melted }
import ./weather { Forecast, Weather }

pub type Refusal = not_there | shaded | unreadable(Fault)

pub type Season {
  pub readonly forecast: Forecast,
  pub readonly lines: List<Sentence>,
  pub readonly melts: List<Melt>,
}
  claim @lines.size == @melts.size + 1
  // Every sentence over the door has read properly.
  claim every line in @lines { reads_properly(line) }
  // Each day took exactly one letter or one word, from where its weather allowed.
  claim every i in 0..@melts.size { is_one_melt(@lines[i], @melts[i], @lines[i + 1]) }
  claim every i in 0..@melts.size {
    @forecast.on(i + 1).reaches(@melts[i].word_index(), @lines[i].size)
  }

// Fails with the sentence's fault, if it has one.
pub fn Season.open(sentence: Sentence, forecast: Forecast) -> Season {
  claim succeeds == reads_properly(sentence)
  claim if succeeds { result.lines == [sentence] and result.forecast == forecast }

  if find_fault(sentence) is some(fault) { fail fault }
  Season { forecast, lines: [sentence], melts: [] }
}

// Today's number, which is also how many days the hotel has been open.
pub fn Season.day(self) -> Int {
  // Every score and record is read from here, and each day but the first was earned by a melt.
  claim result == @melts.size + 1

  @lines.size
}

pub fn Season.sentence(self) -> read Sentence { @lines[@melts.size] }

pub fn Season.weather(self) -> Weather {
  // It's the weather that the type's claim holds the next melt to, and nothing stricter.
  claim result == @forecast.on(@melts.size + 1)

  @forecast.on(@day())
}

pub spec fn is_allowed(sentence: [Word], weather: Weather, melt: Melt) -> Bool {
  melt.fits(sentence)
    and weather.reaches(melt.word_index(), sentence.size)
    and reads_properly(melted(sentence, melt))
}

// No two of these hold at once, so a refused melt has just one true reason.
pub spec fn Refusal.is_true_of(self, sentence: [Word], weather: Weather, melt: Melt) -> Bool {
  is_warm = weather.reaches(melt.word_index(), sentence.size)
  match self {
    :not_there => not melt.fits(sentence)
    :shaded => melt.fits(sentence) and not is_warm
    :unreadable(fault) =>
      melt.fits(sentence) and is_warm and fault.is_true_of(melted(sentence, melt))
  }
}

pub fn refusal(sentence: [Word], weather: Weather, melt: Melt) -> Refusal? {
  claim (result is none) == is_allowed(sentence, weather, melt)
  claim if result is some(reason) { reason.is_true_of(sentence, weather, melt) }

  // Nobody is told that a word is in the shade on a day with no sun.
  claim if weather == :cloud and melt.fits(sentence) { result is none | some(:unreadable(_)) }

  if not melt.fits(sentence) { return :not_there }
  if not weather.reaches(melt.word_index(), sentence.size) { return :shaded }
  :unreadable(try find_fault(melted(sentence, melt)))
}

// Moves on by a day, or returns why not.
pub fn Season.melt(edit self, melt: Melt) -> Refusal? {
  claim (result is none) == is_allowed(old @sentence(), old @weather(), melt)
  claim if result is some(reason) { reason.is_true_of(@sentence(), @weather(), melt) }
  claim if result is none {
    @melts == old @melts + [melt] and @lines[..@melts.size] == old @lines
  } else {
    identical(self, old self)
  }

  claim @forecast == old @forecast

  if refusal(@sentence(), @weather(), melt) is some(reason) { return reason }
  next = melted(@sentence(), melt)
  @lines.push(next)
  @melts.push(melt)
  none
}

// The same season as it stood on an earlier day.
pub fn Season.back_to(self, day: Int) -> Season {
  require 1 <= day <= @day()
  claim result.lines == @lines[..day] and result.forecast == @forecast
  claim result.melts == @melts[..day - 1]

  Season { forecast: copy @forecast, lines: @lines[..day], melts: @melts[..day - 1] }
}

// Plays melts that aren't trusted, such as saved ones, up to the first that's refused.
pub fn Season.after(self, melts: [Melt]) -> Season {
  claim result.continues(self)

  // They're played in order, and one is left over only if the rules forbid it.
  spec played = result.day() - @day()
  claim played <= melts.size and result.melts == @melts + melts[..played]
  claim if played < melts.size {
    not is_allowed(result.sentence(), result.weather(), melts[played])
  }

  var season = self
  for i, melt in melts {
    invariant season.continues(self) and season.melts == @melts + melts[..i]

    if season.melt(melt) is not none { break }
  }

  season
}

pub spec fn Season.continues(self, earlier: Season) -> Bool {
  @forecast == earlier.forecast
    and @lines.size >= earlier.lines.size
    and @lines[..earlier.lines.size] == earlier.lines
}

// Whether both are tries at one puzzle, so that it's fair to compare their days.
pub spec fn Season.opens_like(self, other: Season) -> Bool {
  @lines[0] == other.lines[0] and @forecast == other.forecast
}

// On a tie, this one stays.
pub fn Season.or_longer(self, other: Season) -> Season {
  if other.day() > @day() { other } else { self }
}

// Whether this season showed the other's latest sentence on the same day, by whatever way it came.
pub fn Season.passes_through(self, other: Season) -> Bool {
  // The claims about hints rely on this, so it mustn't overlook a day.
  claim result == any i, line in @lines { i == other.melts.size and line == other.sentence() }

  other.day() <= @day() and @lines[other.day() - 1] == other.sentence()
}

// Plays on as another season did from today, if it had today's sentence too.
pub fn Season.following(self, guide: Season) -> Season {
  require guide.forecast == @forecast
  claim result.continues(self)
  claim if guide.passes_through(self) { result.day() == guide.day() }

  if not guide.passes_through(self) { return self }
  followed = @after(guide.melts[@melts.size..])
  proof same_melts_leave_same_lines(followed, guide, @melts.size, followed.melts.size)
  followed
}

// A season's melts are all that has to be kept, since playing them again gives back the whole of
// it.
pub proof fn replay_is_exact(opening: Season, season: Season) {
  require opening.day() == 1, season.opens_like(opening)
  claim opening.after(season.melts) == season

  replayed = opening.after(season.melts)
  same_melts_leave_same_lines(replayed, season, 0, replayed.melts.size)
}

proof fn same_melts_leave_same_lines(one: Season, other: Season, from: Size, to: Size) {
  require from <= to, to <= one.melts.size, to <= other.melts.size
  require one.lines[from] == other.lines[from],
    every i in from..to { one.melts[i] == other.melts[i] }
  claim every i in from..=to { one.lines[i] == other.lines[i] }

  if to > from { same_melts_leave_same_lines(one, other, from, to - 1) }
}

// Each day costs a letter at least, so a season has no more melts than it began with letters.
pub proof fn letters_run_out(season: Season, days: Size) {
  require days <= season.melts.size
  claim letters_in(season.lines[days]) + days <= letters_in(season.lines[0])

  if days > 0 { letters_run_out(season, days - 1) }
}

pub fn allowed_melts(sentence: [Word], weather: Weather) -> List<Melt> {
  claim every melt: Melt { result.has(melt) == is_allowed(sentence, weather, melt) }

  all_melts(sentence).filter(melt => refusal(sentence, weather, melt) is none)
}

fn all_melts(sentence: [Word]) -> List<Melt> {
  claim every melt: Melt {
    if melt.fits(sentence) { result.has(melt) }
  } by {
    if melt is :word(word) { prove result.has(:word(word)) }
    if melt is :letter(word, at) {
      prove result.has(:word(word)) and result.has(:letter(word, at))
    }
  }

  var melts = List<Melt>()
  for index, word in sentence {
    invariant every earlier in 0..index {
      melts.has(:word(earlier))
        and every at in 0..sentence[earlier].size { melts.has(:letter(earlier, at)) }
    }

    letters = List.filled_by(word.size, at => Melt.letter(index, at))
    prove every at in 0..word.size {
      letters[at] == :letter(index, at) and letters.has(:letter(index, at))
    }

    melts.extend(letters)
    melts.push(:word(index))
  }

  melts
}

// Something has to melt every day, so the hotel closes on the day when nothing can.
pub fn Season.is_over(self) -> Bool {
  claim result == every melt: Melt { not is_allowed(@sentence(), @weather(), melt) }

  allowed_melts(@sentence(), @weather()).is_empty()
}
