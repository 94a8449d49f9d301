import ./explanation { explain }
import ./gloss { parts_of_speech }
import ./poem { verses }
import ./scene/carving { goals_for }
import ./scene/layout
import ./season { allowed_melts }
import ./sentence { melted, spell, written }

// Tries each piece that the door offers today, as a click on it would.
fn try_every_piece(stay: Stay) {
  today = stay.season.sentence()
  var carving = ""
  for _, goal in goals_for(stay.season, layout.wide.panel) {
    carving.add(if goal.letter is some(letter) { spell([letter]) } else { " " })
    var tried = copy stay
    _ = tried.melt(goal.melt)
    expect goal.is_shaded == (tried.notice is :refused(_, :shaded))
    if tried.notice is :refused(_, :unreadable(fault)) {
      expect explain(fault, melted(today, goal.melt)).ends_with(".")
    }
  }

  expect carving == "{written(today)} "
}

// The claims leave out calls that panic, and all that's made from a season just to show it.
test "any way through any hotel can be shown, hinted at and explained" (picks: [u8; 30]) {
  set_time_limit(120s)
  var stay = Stay(hotels.all()[picks[0] % hotels.all().size], Ledger {})
  loop {
    expect parts_of_speech(stay.season.sentence())?.size == stay.season.sentence().size
    choices = allowed_melts(stay.season.sentence(), stay.season.weather())
    if choices.is_empty() { break }
    try_every_piece(stay)
    expect stay.melt(choices[picks[stay.season.day()] % choices.size])
  }

  expect verses(stay.season).size == stay.season.day()
  stay.ask_for_hint()
  expect stay.notice == :quiet
  stay.go_back_to(stay.season.day() - 1)
  stay.ask_for_hint()
  expect stay.notice is :hinted(_, _)
}
