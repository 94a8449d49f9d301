import ./sentence { from_source }
import ./weather { Forecast }

test "each line marks what melted from it" {
  season =
    Season.open(from_source("OH I SPLAY THE ICE"), Forecast("-")).after([:word(3), :letter(2, 1)])
  expect verses(season) == [
    Verse { before: "Oh I splay ", melting: "the", after: " ice," },
    Verse { before: "Oh I s", melting: "p", after: "lay ice," },
    Verse { before: "Oh I slay ice." },
  ]
}

test "a word of one letter can be what melts, at the very start of its line" {
  season = Season.open(from_source("O I SING"), Forecast("-")).after([:letter(0, 0), :word(0)])
  expect verses(season) == [
    Verse { before: "", melting: "O", after: " I sing," },
    Verse { before: "", melting: "I", after: " sing," },
    Verse { before: "Sing." },
  ]
}

test "a hotel that closes on its first day has a poem of one line" {
  expect as_text("Inn", Season.open(from_source("GO"), Forecast("-"))) == "Inn\n21 March\n\nGo.\n"
}

expect [1, 11, 12, 41, 42].map(date_of) == ["21 March", "31 March", "1 April", "30 April", "1 May"]
