import time { Date }
import ./sentence { from_source, written }
import ./weather { Forecast }

fn opening(text: Str = "SHE SPLAYS") -> Season { Season.open(from_source(text), Forecast("-")) }

fn venue(date: Date? = none) -> Venue { Venue { opening: opening(), date } }

fn ending(challenges: Challenges, date: Date? = none) -> Text? {
  written((try challenges.friend(venue(date: date))).sentence())
}

test "a hotel keeps its longest challenge, and the earlier on a tie" {
  var challenges = Challenges()
  expect ending(challenges) is none
  challenges.note(venue(), opening().after([:letter(1, 0)]))
  challenges.note(venue(), opening().after([:letter(1, 1)]))
  expect ending(challenges) == "SHE PLAYS"
  challenges.note(venue(), opening().after([:letter(1, 1), :letter(0, 0)]))
  challenges.note(venue(), opening().after([:letter(1, 0)]))
  expect ending(challenges) == "HE SLAYS"
}

test "two dates and a carved hotel that share a sentence each keep their own challenge" {
  (first, again) = (Date.of(2027, 1, 1), Date.of(2028, 1, 21))
  var challenges = Challenges()
  challenges.note(venue(date: first), opening().after([:letter(1, 0)]))
  challenges.note(venue(), opening().after([:letter(0, 0)]))
  expect ending(challenges, date: first) == "SHE PLAYS" and ending(challenges) == "HE SPLAYS"
  expect ending(challenges, date: again) is none
  expect challenges.friend(Venue { opening: opening(text: "SHE SINGS"), date: none }) is none
}

test "a challenge that this release saved comes back, as far as it's real" {
  saved = `{"longest":{"SHE SPLAYS":[{"letter":[1,0]},{"word":1},{"letter":[0,0]}]}}`
  expect ending(json.decode<Challenges>(saved)) == "SHE PLAYS"
}
