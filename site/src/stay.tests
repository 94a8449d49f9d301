import ./explanation { explain }
import ./gloss { parts_of_speech }
import ./poem { verses }
import ./scene/carving { goals_for }
import ./scene/layout
import ./season { allowed_melts }
import ./sentence { from_source, melted, spell, written }
import ./weather { Forecast }

// Tries each piece that the door offers today, as a click on it would.
fn try_every_piece(stay: Stay) {
  today = stay.season.sentence()
  var carving = ""
  for _, goal in goals_for(stay.season, layout.wide.panel) {
    carving.add(if goal.letter is some(letter) { spell([letter]) } else { " " })
    var tried = copy stay
    _ = tried.melt(goal.melt)
    expect goal.is_shaded == (tried.notice is :refused(_, :shaded))
    if tried.notice is :refused(_, :unreadable(fault)) {
      expect explain(fault, melted(today, goal.melt)).ends_with(".")
    }
  }

  expect carving == "{written(today)} "
}

// The claims leave out calls that panic, and all that's made from a season just to show it.
test "any way through any hotel can be shown, hinted at and explained" (picks: [u8; 30]) {
  set_time_limit(120s)
  var stay = Stay(hotels.all()[picks[0] % hotels.all().size], Ledger {}, Challenges())
  loop {
    expect parts_of_speech(stay.season.sentence())?.size == stay.season.sentence().size
    choices = allowed_melts(stay.season.sentence(), stay.season.weather())
    if choices.is_empty() { break }
    try_every_piece(stay)
    expect stay.melt(choices[picks[stay.season.day()] % choices.size])
  }

  expect verses(stay.season).size == stay.season.day()
  stay.ask_for_hint()
  expect stay.notice == :quiet
  stay.go_back_to(stay.season.day() - 1)
  stay.ask_for_hint()
  expect stay.notice is :hinted(_, _)
}

// A hotel whose search gave up after one melt, at SHE SLAYS THE STRINGS.
fn easy_hotel() -> Hotel {
  opening = Season.open(from_source("SHE SPLAYS THE STRINGS"), Forecast("-"))
  Hotel { name: "Inn", search_season: opening.after([:letter(1, 1)]), date: none }
}

test "the search keeps the record on a tie, and so does the player's earlier season" {
  var stay = Stay(easy_hotel(), Ledger {}, Challenges())
  expect stay.melt(:letter(0, 0))
  expect stay.record() == easy_hotel().search_season and not stay.holds_record()
  expect stay.melt(:word(2))
  stay.go_back_to(2)
  expect stay.melt(:letter(1, 0))
  expect written(stay.record().sentence()) == "HE SPLAYS STRINGS" and stay.holds_record()
}

test "a season can join the record from another way, on the same day only" {
  opening = easy_hotel().opening()
  record = opening.after([:letter(0, 0), :word(2), :letter(1, 0), :word(2)])
  joined = opening.after([:word(2), :letter(0, 0)]).following(record)
  expect joined.day() == 5 and written(joined.lines[1]) == "SHE SPLAYS STRINGS"

  slow = opening.after([:letter(3, 2), :word(2), :word(2)])
  early = opening.after([:word(2), :word(2)])
  expect early.sentence() == slow.sentence()
    and early.following(slow.after([:letter(0, 0)])) == early
}

test "a record that's set in another tab replaces this one's, and takes its hint away" {
  var stay = Stay(easy_hotel(), Ledger {}, Challenges()), ledger = Ledger {}
  stay.ask_for_hint()
  ledger.note(stay.hotel.venue(), stay.season.after([:letter(0, 0), :word(2)]))
  ledger.note(stay.hotel.venue(), stay.season)
  stay.catch_up(ledger, Challenges())
  expect stay.season.day() == 1 and stay.record().day() == 3 and stay.notice == :quiet
}

test "taking the desk's hint every day reaches a built-in hotel's record" {
  set_time_limit(120s)
  var stay = Stay(hotels.all()[each(0..hotels.all().size)], Ledger {}, Challenges())
  loop {
    stay.ask_for_hint()
    :hinted(melt, _) = stay.notice else break
    expect stay.melt(copy melt)
  }

  expect stay.season.day() == stay.hotel.search_season.day()
}

fn challenge_of(melts: [Melt]) -> Challenges {
  var challenges = Challenges()
  challenges.note(easy_hotel().venue(), easy_hotel().opening().after(melts))
  challenges
}

test "a friend has the record only while they're ahead of both the search and the player" {
  expect Stay(easy_hotel(), Ledger {}, challenge_of([:word(2)])).record()
    == easy_hotel().search_season

  var stay = Stay(easy_hotel(), Ledger {}, challenge_of([:word(2), :word(2), :letter(1, 0)]))
  expect stay.best.day() == 1 and written(stay.record().sentence()) == "SHE PLAYS"
  expect stay.melt(:letter(0, 0)) and stay.melt(:word(2))
  expect stay.best.day() == 3 and stay.record() == stay.friend and not stay.holds_record()
  expect stay.melt(:word(2))
  expect written(stay.record().sentence()) == "HE SPLAYS" and stay.holds_record()
}

test "a challenge from another tab takes the hint away only if it changes the record" {
  var stay = Stay(easy_hotel(), Ledger {}, Challenges())
  stay.ask_for_hint()
  stay.catch_up(Ledger {}, challenge_of([:word(2)]))
  expect stay.friend?.day() == 2 and stay.notice is :hinted(_, _)
  stay.catch_up(Ledger {}, challenge_of([:word(2), :word(2)]))
  expect stay.record().day() == 3 and stay.notice == :quiet
}
