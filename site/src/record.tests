// A record that the player has set, as the page shows it.
import test_tabs { BrowserTab, css }
import ./player { open_page, over_the_door }

with test_tabs

// The search finds 17 days for this sentence, and these melts last 19.
pub const brides = "/?sentence=the+brides+strained+their+brands+near+the+coasts"

pub const long_way: List<Text> = [
  "R, letter 2 of BRANDS",
  "S, letter 5 of BANDS",
  "B, letter 1 of BRIDES",
  "the word THE (word 7)",
  "N, letter 3 of BAND",
  "B, letter 1 of BAD",
  "the word AD",
  "the word THEIR",
  "T, letter 1 of THE",
  "E, letter 4 of RIDES",
  "S, letter 4 of RIDS",
  "S, letter 4 of COASTS",
  "O, letter 2 of COATS",
  "the word RID",
  "the word CATS",
  "S, letter 1 of STRAINED",
  "T, letter 1 of TRAINED",
  "the word NEAR",
]

pub fn melt_all(tab: BrowserTab, pieces: [Text]) {
  for piece in pieces { tab.click("Melt {piece}") }
}

pub fn figures(tab: BrowserTab) -> List<Text> { tab.texts(css(".today, .record")) }

test "the record is the player's from the melt that passes it, and Undo doesn't take it back" {
  set_time_limit(180s)
  tab = open_page(address: brides)
  expect figures(tab) == ["Day 1", "Record 17"]
  melt_all(tab, long_way[..16])
  expect figures(tab) == ["Day 17", "Record 17"]
  melt_all(tab, long_way[16..17])
  expect figures(tab) == ["Day 18", "Record 18"]
  melt_all(tab, long_way[17..])
  expect over_the_door(tab) == "HE RAINED"
  expect tab.texts(css(".note"))
    == ["Nothing more can melt, so the hotel closes after 19 days. The record is yours!"]

  played = tab.texts(css(".poem li"))
  tab.click("Reveal the record")
  expect played.size == 19 and tab.texts(css(".poem li")) == played

  tab.click("Undo")
  expect figures(tab) == ["Day 18", "Record 19"]
  expect tab.count(css(".calendar li")) == 19
}

test "the player's record outlasts Start over and a reload, and the hints lead to it" {
  set_time_limit(180s)
  tab = open_page(address: brides)
  melt_all(tab, long_way)
  tab.click("Start over")
  expect figures(tab) == ["Day 1", "Record 19"]
  tab.reload()
  expect figures(tab) == ["Day 1", "Record 19"]

  for _ in 1..19 {
    tab.click("Hint")
    expect tab.has_text(css(".note"), "The concierge sees a way to day 19.")
    advice = tab.texts(css(".note strong"))[0]
    tab.click("Melt {advice.trim_prefix("Try ").trim_suffix(".")}")
  }

  expect tab.has_text(css(".note"), "closes after 19 days. The record is yours!")
  expect figures(open_page(address: brides, browser: "fresh")) == ["Day 1", "Record 17"]
}
