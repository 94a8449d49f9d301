import ./sentence { carved }
import ./weather { Forecast }

test "each line marks what melted from it" {
  season = Season.open(carved("OH I SPLAY THE ICE"), Forecast("-")).after([:word(3), :letter(2, 1)])
  expect verses(season) == [
    Verse { before: "Oh I splay ", melting: "the", after: " ice," },
    Verse { before: "Oh I s", melting: "p", after: "lay ice," },
    Verse { before: "Oh I slay ice." },
  ]
}

expect [1, 11, 12, 41, 42].map(date_of) == ["21 March", "31 March", "1 April", "30 April", "1 May"]
