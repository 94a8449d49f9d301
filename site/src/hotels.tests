import ./samples { hotel_under }
import ./sentence { written }

fn opening_of(text: Str) -> Text? { written((try for_sentence(text)).search_season.lines[0]) }

test "a typed sentence loses only its punctuation and its spare spaces" {
  expect opening_of(" Oh,she  splays! ") == "OH SHE SPLAYS"
  expect opening_of(each("she splays?", "she spl.ays", "...", "")) is none
}

test "a sentence may have 44 letters, but not 45" {
  start = "sing and ".repeat(5)
  expect read_draft("{start}she splays") is :ready(_)
  expect read_draft("{start}she springs") == :too_long
}

test "a carved sentence has its own week of weather, and a record that runs to closing day" {
  record = hotel_under("She swings the gold crowns").search_season
  expect record.forecast == Forecast("--L-R--")
  expect record.is_over()
}

// Saved melts are played again by today's rules, so a change to any of these can shorten a player's
// best for good. To change a hotel's weather, give it a new sentence too.
test "the hotels that players have saved seasons at keep their weather and their length" {
  (text, symbols, days) = each(
    ("THE STRANGER SPLAYS THE STRINGS", "--R--L-", 12),
    ("THESE GOLD PLOVERS NEVER SWING THERE", "L-RR-L-", 14),
    ("FOUR COLD BEASTS FEAST THERE", "-R--L-R", 15),
    ("THE WAITERS STRAINED BRANDY NEAR THE HEARTHS", "R-L-RRL", 15),
    ("THE PRINCESS NEVER BRAIDED YOUR BEARDS", "RRL-RLL", 17),
    ("THE GHOSTS PLANTED WHEAT FOR YOUR CRANES", "-RR-LL-", 19),
    ("MANY SPARKLING PLANETS STARTLED YOUR FRIENDS", "LLR-LRL", 26),
  )
  record = hotel_under(text).search_season
  expect record.forecast == Forecast(symbols) and record.day() >= days
}
