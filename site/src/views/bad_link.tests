import test_tabs { BrowserTab, css, wait }
import ../player { dateline, london, open_page, over_the_door, visit }
import ../samples { march_hotel }

with test_tabs

const heading = "That link’s sentence can’t be played."

fn message(tab: BrowserTab) -> List<Text> { tab.texts(css(".bad-link p")) }

test "a link that can't be played opens the first hotel, and says why" {
  set_time_limit(120s)
  (sentence, reason) = each(
    ("the+ice+is+verry+cold", "VERRY isn’t a word that the hotel knows."),
    ("the+owls+sings", "The grammar fails at SINGS: it doesn’t agree with its subject."),
    ("room+101", "Only the letters A to Z can be carved."),
  )
  tab = open_page(address: "/?sentence={sentence}")
  expect over_the_door(tab) == "THE STRANGER SPLAYS THE STRINGS"
  expect message(tab).first() == heading and message(tab).last() == reason
}

test "a link that can be played gets no message, and nor does one with no words" {
  set_time_limit(120s)
  tab = open_page()
  for address in ["/", "/?sentence=", "/?sentence", "/?sentence=+,.!", "/?sentence=she+splays"] {
    tab.visit(address)
    expect message(tab).is_empty()
  }
}

test "a link is turned away just when Carve your own turns its text away, and in the same words" {
  set_time_limit(180s)
  (tab, carver) = (open_page(), open_page(browser: "carver"))
  visit(tab, "The Bestiary")
  earlier = over_the_door(tab)
  carver.click("Carve your own")
  for text in [
    "She splays!", "zz", "the owl", "a owl sings", "go", "101", "the café melts", "<b>sing</b>",
    "sting", "sing and ".repeat(200), "w".repeat(44), "the the",
  ] {
    carver.type("Your sentence", text)
    tab.visit("/?sentence={text.bytes.map(byte => "%{Int(byte).hex(2)}").join("")}")
    if carver.is_disabled("Open the hotel") {
      expect message(tab) == [heading] + carver.texts(css(".workshop p"))
      expect over_the_door(tab) == earlier
    } else {
      expect message(tab).is_empty() and over_the_door(tab) != earlier
    }
  }
}

test "the message stays until it's dismissed or a move is made" {
  set_time_limit(180s)
  tab = open_page()
  tab.click("Melt S, letter 1 of SPLAYS")
  for step in ["Dismiss", "Melt L, letter 2 of PLAYS", "Undo", "Start over", "Hotels"] {
    tab.visit("/?sentence=zz")
    tab.click("Melt E, letter 7 of STRANGER")  // This is refused.
    tab.click("Hint")
    expect message(tab).first() == heading
    if step == "Hotels" { visit(tab, "Plover Lodge") } else { tab.click(step) }
    expect message(tab).is_empty()
  }
}

test "neither time nor another tab's move takes the message away" {
  set_time_limit(120s)
  tab = open_page(address: "/?sentence=zz")
  open_page().click("Melt S, letter 1 of SPLAYS")
  wait(20s)
  expect over_the_door(tab) == "THE STRANGER PLAYS THE STRINGS" and message(tab).first() == heading
}

test "the longest unknown word fits a phone" {
  tab = open_page(address: "/?sentence={"w".repeat(44)}")
  tab.resize(320, 700)
  expect message(tab).first() == heading and not tab.overflows_horizontally(css("html"))
}

const shut = "That link’s hotel isn’t open."
const not_a_date = "That’s not a date. A date is written like 2027-03-01."

test "a date that isn't open leaves the first hotel on show, and says why" {
  set_time_limit(180s)
  tab = open_page(zone: london)
  for (query, reason) in [
    ("2027-03-03", "The hotel for 3 March 2027 is not yet open."),
    ("9999-12-31", "The hotel for 31 December 9999 is not yet open."),
    ("2026-12-31", "That date is before the first hotel, which is 1 January 2027’s."),
    ("2027-02-29", not_a_date),
    ("soon", not_a_date),
    ("2027-3-1", not_a_date),
    ("soon&sentence=she+splays", not_a_date),
  ] {
    tab.visit("/?date={query}")
    expect message(tab) == [shut, reason]
    expect over_the_door(tab) == "THE STRANGER SPLAYS THE STRINGS"
  }
}

test "any date from the first through tomorrow opens, and wins over a sentence" {
  set_time_limit(180s)
  tab = open_page(zone: london)
  for (query, date) in [
    ("2027-03-02", "2 March 2027"),
    ("2027-01-01&sentence=she+splays", "1 January 2027"),
    ("2027-02-28&sentence=zz", "28 February 2027"),
  ] {
    tab.visit("/?date={query}")
    expect message(tab).is_empty() and dateline(tab) == ["The Wayside Inn, {date}"]
    expect tab.address() == "/?date={query.cut('&').0}"
  }

  tab.visit("/?date=&sentence=she+splays")
  expect message(tab).is_empty() and over_the_door(tab) == "SHE SPLAYS"
  tab.visit("/?date=&sentence=zz")
  expect message(tab).first() == heading
}

test "Honolulu is a day behind, and a bad link there opens the last date that was chosen" {
  set_time_limit(120s)
  tab = open_page(zone: "Pacific/Honolulu")
  tab.click("Today’s hotel")
  expect tab.address() == "/?date=2027-02-28"
  tab.visit(march_hotel)
  expect message(tab).is_empty() and tab.address() == march_hotel
  tab.visit("/?date=2027-03-02")
  expect message(tab) == [shut, "The hotel for 2 March 2027 is not yet open."]
  expect tab.address() == "/?date=2027-02-28"
  tab.click("Today’s hotel")
  expect message(tab).is_empty()
}

test "after the clock goes back, a last hotel that isn't open gives way to the first" {
  tab = open_page()
  tab.store(:local, "ledger", `{"last_visited":"2027-03-05"}`)
  tab.visit("/")
  expect message(tab).is_empty() and over_the_door(tab) == "THE STRANGER SPLAYS THE STRINGS"
}
