import test_tabs { BrowserTab, css, in_row }
import ../player { close_early, open_page, over_the_door, visit }

with test_tabs

// Opens the best poem of the hotel that's listed with this name or sentence.
fn read_best(tab: BrowserTab, listing: Str) -> List<Text> {
  tab.click(in_row(listing, "Best poem"))
  tab.texts(css(".keepsake .poem li"))
}

fn put_away(tab: BrowserTab) { tab.click(css(".keepsake [aria-label=Close]")) }

test "a best poem can be read and copied after Start over" {
  set_time_limit(120s)
  tab = open_page()
  close_early(tab)
  tab.click("Copy the poem")
  closing_days = tab.copied()
  tab.set_clipboard("")
  tab.click("Start over")
  tab.click("Melt P, letter 2 of SPLAYS")

  tab.click("Hotels")
  expect tab.count(css(".brochure button", text: "Best poem")) == 1
  expect read_best(tab, "The Stranger’s Rest") == [
    "The stranger splays the strings,",
    "The stranger plays the strings,",
    "The stranger pays the strings,",
    "The stranger pays strings,",
    "The stranger pays.",
  ]
  expect tab.texts(css(".keepsake .melting:not(:empty)")) == ["s", "l", "the", "strings"]
  tab.click("Copy the poem")
  expect tab.copied() == closing_days

  put_away(tab)
  tab.click("Close")
  expect tab.texts(css(".today")) == ["Day 2"]
  expect over_the_door(tab) == "THE STRANGER SLAYS THE STRINGS"
}

test "a carved hotel's best poem can be read from another hotel, though it never closed" {
  set_time_limit(120s)
  tab = open_page()
  tab.click("Carve your own")
  tab.type("Your sentence", "she splays")
  tab.click("Open the hotel")
  tab.click("Melt S, letter 1 of SHE")
  visit(tab, "Plover Lodge")
  tab.click("Hotels")
  expect read_best(tab, "She splays") == ["She splays,", "He splays."]
  expect over_the_door(tab) == "THESE GOLD PLOVERS NEVER SWING THERE"
  tab.reload()
  expect over_the_door(tab) == "THESE GOLD PLOVERS NEVER SWING THERE"
}
