import json
import random
import test_tabs { BrowserTab, css, in_row }
import ../ledger { Ledger }
import ../player { carve, close_early, open_page, over_the_door, visit }
import ../poem { in_sentence_case }
import ../samples { hotel_under }
import ../season { Season, allowed_melts }
import ../sentence { written }

with test_tabs

// Opens the best poem of the hotel that's listed with this name or sentence.
fn read_best(tab: BrowserTab, listing: Str) -> List<Text> {
  tab.click(in_row(listing, "Best poem"))
  tab.texts(css(".keepsake .poem li"))
}

fn put_away(tab: BrowserTab) { tab.click(css(".keepsake [aria-label=Close]")) }

test "a best poem can be read and copied after Start over" {
  set_time_limit(120s)
  tab = open_page()
  close_early(tab)
  tab.click("Copy the poem")
  closing_days = tab.copied()
  tab.set_clipboard("")
  tab.click("Start over")
  tab.click("Melt P, letter 2 of SPLAYS")

  tab.click("Hotels")
  expect tab.count(css(".brochure button", text: "Best poem")) == 1
  expect read_best(tab, "The Stranger’s Rest") == [
    "The stranger splays the strings,",
    "The stranger plays the strings,",
    "The stranger pays the strings,",
    "The stranger pays strings,",
    "The stranger pays.",
  ]
  expect tab.texts(css(".keepsake .melting:not(:empty)")) == ["s", "l", "the", "strings"]
  tab.click("Copy the poem")
  expect tab.copied() == closing_days

  put_away(tab)
  tab.click("Close")
  expect tab.texts(css(".today")) == ["Day 2"]
  expect over_the_door(tab) == "THE STRANGER SLAYS THE STRINGS"
}

test "a carved hotel's best poem can be read from another hotel, though it never closed" {
  set_time_limit(120s)
  tab = open_page()
  carve(tab, "she splays")
  tab.click("Melt S, letter 1 of SHE")
  visit(tab, "Plover Lodge")
  tab.click("Hotels")
  expect read_best(tab, "She splays") == ["She splays,", "He splays."]
  expect over_the_door(tab) == "THESE GOLD PLOVERS NEVER SWING THERE"
  tab.reload()
  expect over_the_door(tab) == "THESE GOLD PLOVERS NEVER SWING THERE"
}

fn wander(opening: Season, days: Int, edit dice: random.Rng) -> Season {
  var season = opening
  while season.day() < days and not season.is_over() {
    choices = allowed_melts(season.sentence(), season.weather())
    season = season.after([choices[dice.below(choices.size)]])
  }

  season
}

test "every best of two days or more has its own poem, and reading it changes nothing" {
  set_time_limit(180s)
  var dice = random.new(each(1, 2))
  var ledger = Ledger {}, bests = List<(Text, Season)>()
  for (text, days) in [
    ("the stranger splays the strings", 1),
    ("she swings the gold crowns", 30),
    ("sting", 1),
    ("she splays", 2),
    ("these gold plovers never swing there", 30),
    ("four cold beasts feast there", 3),
  ] {
    hotel = hotel_under(text)
    best = wander(hotel.opening(), days, edit dice)
    ledger.note(hotel.venue(), best)
    ledger.note(hotel.venue(), wander(hotel.opening(), min(days, 2), edit dice))
    bests.push((hotel.name, best))
  }

  tab = open_page()
  tab.store(:local, "ledger", json.encode(ledger))
  tab.visit("/")
  before = (tab.stored(:local, "ledger"), tab.address(), over_the_door(tab))
  tab.click("Hotels")
  expect tab.count(css(".brochure button", text: "Best poem")) == 4
  for (name, best) in bests {
    if best.day() == 1 { continue }
    lines = read_best(tab, in_sentence_case(best.lines[0]))
    expect lines.join(" ").upper_ascii() == "{best.lines.map(line => written(line)).join(", ")}."
    tab.click(css(".keepsake button", text: "Copy the poem"))
    expect tab.copied() == "{name}\n{poem.dates(best)}\n\n{lines.join("\n")}\n"
    tab.press("u")
    tab.press("escape")
    expect tab.is_focused(in_row(in_sentence_case(best.lines[0]), "Best poem"))
  }

  expect (tab.stored(:local, "ledger"), tab.address(), over_the_door(tab)) == before
}
