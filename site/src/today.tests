// The hotel of the day, as the page shows it.
import test_tabs { BrowserTab, css, wait }
import ./player {
  award, carve, clock_at, close_early, dateline, figures, follow_hint, london, look_away, melt_all,
  open_page, over_the_door, play,
}
import ./samples { march, march_hotel, march_short_way }
import ./sentence { written }

with test_tabs

const sparks = "THE SPARKS ARE STREAMING FROM THE HEARTHS"

fn week(tab: BrowserTab) -> Text {
  days = tab.texts(css(".forecast li"))[..7]
  days.map(day => day.words().list().last() else "").join(" ")
}

test "Today's hotel opens the date's, and a hint each day reaches its record" {
  set_time_limit(180s)
  tab = open_page(zone: london)
  expect dateline(tab).is_empty()
  tab.click("Today’s hotel")
  expect dateline(tab) == ["The Wayside Inn, 1 March 2027"] and over_the_door(tab) == sparks
  expect tab.address() == march_hotel
  record = march(1).day()
  expect record >= 12 and figures(tab) == ["Day 1", "Record {record}"]

  for _ in 1..record {
    tab.click("Hint")
    follow_hint(tab)
  }

  expect tab.has_text(css(".desk .note"), "closes after {record} days. That equals the record!")
  for author in ["Reveal the record", "Your poem"] {
    tab.click(author)
    tab.click("Copy the poem")
    expect tab.texts(css(".closing h2")) == ["The Wayside Inn, 1 March 2027"]
    expect (tab.copied() else "").starts_with("The Wayside Inn, 1 March 2027\n")
  }
}

test "days later in Tokyo, with other games saved, the address gives the same puzzle" {
  set_time_limit(180s)
  in_london = open_page(address: march_hotel, zone: london)
  expect (over_the_door(in_london), week(in_london))
    == (sparks, "left left right right right Cloudy Cloudy")
  in_london.close()
  wait(96h)

  in_tokyo = open_page(browser: "tokyo", zone: "Asia/Tokyo")
  close_early(in_tokyo)
  carve(in_tokyo, sparks)
  in_tokyo.click("Today’s hotel")
  expect in_tokyo.address() == "/?date=2027-03-05"
  play(in_tokyo, march(5).back_to(2))
  in_tokyo.visit(march_hotel)
  expect (over_the_door(in_tokyo), week(in_tokyo))
    == (sparks, "left left right right right Cloudy Cloudy")
}

test "carving today's sentence opens The Carver's Inn, with its own weather and saves" {
  set_time_limit(180s)
  tab = open_page()
  tab.click("Today’s hotel")
  play(tab, march(1).back_to(3))
  carve(tab, sparks)
  expect dateline(tab).is_empty() and tab.texts(css(".today")) == ["Day 1"]
  expect week(tab) == "Cloudy Cloudy left Cloudy right Cloudy Cloudy"
  expect tab.address().starts_with("/?sentence=the%20sparks")
  tab.click("Melt S, letter 1 of SPARKS")

  tab.click("Today’s hotel")
  expect tab.texts(css(".today")) == ["Day 3"]
  tab.visit("/")
  expect tab.texts(css(".today")) == ["Day 3"] and tab.address() == march_hotel
  tab.click("Hotels")
  expect tab.texts(css(".score"))[7..] == ["Best: 2 days"]
  expect tab.count(css(".brochure [aria-current=true]")) == 0
}

test "midnight leaves the season alone, and Today's hotel moves on"
    with Clock = clock_at("2027-03-01T23:58:00Z") {
  set_time_limit(180s)
  tab = open_page()
  tab.click("Today’s hotel")
  play(tab, march(1).back_to(2))
  look_away(tab, 3m)
  expect over_the_door(tab) == written(march(1).lines[1]) and tab.address() == march_hotel

  tab.click("Today’s hotel")
  expect dateline(tab) == ["The Wayside Inn, 2 March 2027"]
    and tab.texts(css(".today")) == ["Day 1"]
  expect over_the_door(tab) == "OH THE STARS ARE BRIGHT OVER THE PLAINS"
}

test "before 2027, Today's hotel says when the first one opens"
    with Clock = clock_at("2026-12-31T12:00:00Z") {
  tab = open_page()
  tab.click("Today’s hotel")
  expect tab.is_visible("The Wayside Inn opens on 1 January 2027.") and dateline(tab).is_empty()
}

test "the top bar fits any window" {
  set_time_limit(120s)
  tab = open_page(address: "/?date=2027-02-28")
  for width in [320, 390, 761, 900, 1280] {
    tab.resize(width, 700)
    expect not tab.overflows_horizontally(css("html, .masthead"))
    expect tab.bounding_box(css(".masthead")).height <= 60.0
  }
}

test "Next hotel leads from a date to the first of the seven, and each is found as it was left" {
  set_time_limit(180s)
  tab = open_page(zone: london)
  tab.click("Melt S, letter 1 of SPLAYS")
  tab.click("Today’s hotel")
  melt_all(tab, march_short_way)
  tab.click("Next hotel")
  expect over_the_door(tab) == "THE STRANGER PLAYS THE STRINGS"
  expect figures(tab) == ["Day 2", "Record 12"] and dateline(tab).is_empty()
  tab.click("Today’s hotel")
  expect tab.count(css(".poem li")) == 8 and award(tab) == ["Plain stamp.", "Streak 1"]
}
