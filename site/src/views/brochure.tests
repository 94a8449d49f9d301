import test_tabs { BrowserTab, css }
import ../player {
  carve, close_early, figures, london, open_page, over_the_door, play, scores, visit,
}
import ../samples { hotel_under, nineteen_day_challenge, typed_link }

with test_tabs

test "a carved sentence can be found again after moving on" {
  tab = open_page()
  carve(tab, "she splays")
  tab.click("Melt S, letter 1 of SHE")
  visit(tab, "Plover Lodge")
  tab.reload()
  expect scores(tab)[7..] == ["Best: 2 days"]
  tab.click("Hotels")
  tab.click(css(".brochure i", text: "She splays"))
  expect over_the_door(tab) == "HE SPLAYS"
}

test "each hotel that's been played is listed once, and is found as it was left" {
  set_time_limit(120s)
  texts = ["Sting", "Four cold beasts feast there", "She splays"]
  tab = open_page()
  var left = Map<Text, Text>()
  for text in texts {
    tab.visit(typed_link(text))
    play(tab, hotel_under(text).search_season.back_to(2))
    left[text] = over_the_door(tab)
  }

  tab.click("Hotels")
  for text, sentence in left {
    expect tab.count(css(".brochure i", text: text)) == 1
    tab.click(css(".brochure i", text: text))
    expect over_the_door(tab) == sentence
    tab.click("Hotels")
    expect tab.texts(css(".brochure [aria-current=true] i")) == [text]
  }
}

test "closing day leads on to the next hotel" {
  tab = open_page()
  close_early(tab)
  tab.click("Next hotel")
  expect over_the_door(tab) == "THESE GOLD PLOVERS NEVER SWING THERE"
}

test "the last hotel leads on to the first, and so does a carved one" {
  set_time_limit(120s)
  text = each("many sparkling planets startled your friends", "sting")
  tab = open_page(address: typed_link(text))
  play(tab, hotel_under(text).search_season)
  tab.click("Next hotel")
  expect over_the_door(tab) == "THE STRANGER SPLAYS THE STRINGS"
}

test "each hotel brings its own record, and leaves the last one's hint or refusal behind" {
  tab = open_page()
  tab.click(each("Hint", "Melt S, letter 1 of STRANGER"))
  expect tab.count(css(".desk .note strong, .refusal")) == 1
  visit(tab, "Plover Lodge")
  expect tab.count(css(".desk .note strong, .refusal")) == 0
  tab.click("Melt G, letter 1 of GOLD")
  tab.click("Start over")
  expect over_the_door(tab) == "THESE GOLD PLOVERS NEVER SWING THERE"
  expect figures(tab) == ["Day 1", "Record 14"]
}

type Kept = nothing | season | challenge | both

test "a carved hotel is listed once just if something is kept for it, whatever else is kept" {
  set_time_limit(180s)

  // Each is a hotel's name in the saves, with a melt that's allowed there.
  places = [
    ("SHE SPLAYS", `{"letter":[0,0]}`),
    ("STING", `{"letter":[0,1]}`),
    ("THE SPARKS ARE STREAMING FROM THE HEARTHS", `{"word":0}`),
    ("2027-03-01", `{"word":0}`),
    ("THE STRANGER SPLAYS THE STRINGS", `{"letter":[2,0]}`),
  ]
  tab = open_page()
  turn = each(0..4)
  var entries = List<Text>(), challenges = List<Text>(), expected = List<Text>()
  for i, (name, melt) in places {
    kept = Kept.all[(i + turn) % 4]
    is_played = kept is :season | :both
    if is_played {
      entries.push("\"{name}\":\{\"current\":[{melt}],\"best\":[{melt}]}")
    }

    if kept is :challenge | :both { challenges.push("\"{name}\":[{melt}]") }
    if i < 3 and kept != :nothing {
      expected.push(
        "THE CARVER’S INN {name}{if is_played { " BEST: 2 DAYS BEST POEM" } else { "" }}"
      )
    }
  }

  // These are written as the release before the list had challenges wrote them.
  tab.store(:local, "ledger", "\{\"entries\":\{{entries.join(",")}}}")
  tab.store(:local, "challenges", "\{\"longest\":\{{challenges.join(",")}}}")
  tab.reload()
  tab.click("Hotels")
  expect tab.texts(css(".brochure > li"))[7..].map(it => it.upper_ascii()).sorted()
    == expected.sorted()
}

test "carved hotels follow the seven, those played before those only challenged" {
  set_time_limit(180s)
  tab = open_page(address: nineteen_day_challenge, zone: london)
  carve(tab, "STING")
  carve(tab, "SHE SPLAYS")
  tab.click("Melt S, letter 1 of SHE")
  carve(tab, "Four cold beasts, feast there!")
  expect figures(tab) == ["Day 1", "Record 15"]
  tab.reload()
  tab.click("Hotels")
  expect tab.texts(css(".brochure [aria-current=true] b")) == ["The Bestiary"]
  expect tab.texts(css(".brochure > li"))[7..] == [
    "The Carver’s Inn Sting",
    "The Carver’s Inn She splays Best: 2 days Best poem",
    "The Carver’s Inn The brides strained their brands near the coasts",
  ]
}
