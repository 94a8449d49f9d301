// A record that the player has set, as the page shows it.
import test_tabs { BrowserTab, css }
import ./player { figures, follow_hint, melt_all, open_page, over_the_door }
import ./samples { brides, brides_long_way }

with test_tabs

test "the record is the player's from the melt that passes it, and Undo doesn't take it back" {
  set_time_limit(180s)
  tab = open_page(address: brides)
  expect figures(tab) == ["Day 1", "Record 17"]
  melt_all(tab, brides_long_way[..16])
  expect figures(tab) == ["Day 17", "Record 17"]
  melt_all(tab, brides_long_way[16..17])
  expect figures(tab) == ["Day 18", "Record 18"]
  melt_all(tab, brides_long_way[17..])
  expect over_the_door(tab) == "HE RAINED"
  expect tab.texts(css(".note"))
    == ["Nothing more can melt, so the hotel closes after 19 days. The record is yours!"]

  played = tab.texts(css(".poem li"))
  tab.click("Reveal the record")
  expect played.size == 19 and tab.texts(css(".poem li")) == played

  tab.click("Undo")
  expect figures(tab) == ["Day 18", "Record 19"]
  expect tab.count(css(".forecast li")) == 19
}

test "the player's record outlasts Start over and a reload, and the hints lead to it" {
  set_time_limit(180s)
  tab = open_page(address: brides)
  melt_all(tab, brides_long_way)
  tab.click("Start over")
  expect figures(tab) == ["Day 1", "Record 19"]
  tab.reload()
  expect figures(tab) == ["Day 1", "Record 19"]

  for _ in 1..19 {
    tab.click("Hint")
    expect tab.has_text(css(".note"), "The concierge sees a way to day 19.")
    follow_hint(tab)
  }

  expect tab.has_text(css(".note"), "closes after 19 days. The record is yours!")
  expect figures(open_page(address: brides, browser: "fresh")) == ["Day 1", "Record 17"]
}
