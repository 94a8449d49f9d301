import test_tabs { BrowserTab, css }
import ../player { open_page, over_the_door }

with test_tabs

const heading = "That link’s sentence can’t be played."

fn message(tab: BrowserTab) -> List<Text> { tab.texts(css(".bad-link p")) }

test "a link that can't be played opens the first hotel, and says why" {
  set_time_limit(120s)
  (sentence, reason) = each(
    ("the+ice+is+verry+cold", "VERRY isn’t a word that the hotel knows."),
    ("the+owls+sings", "The grammar fails at SINGS: it doesn’t agree with its subject."),
    ("room+101", "Only the letters A to Z can be carved."),
  )
  tab = open_page(address: "/?sentence={sentence}")
  expect over_the_door(tab) == "THE STRANGER SPLAYS THE STRINGS"
  expect message(tab).first() == heading and message(tab).last() == reason
}

test "a link that can be played gets no message, and nor does one with no words" {
  set_time_limit(120s)
  tab = open_page()
  for address in ["/", "/?sentence=", "/?sentence", "/?sentence=+,.!", "/?sentence=she+splays"] {
    tab.visit(address)
    expect message(tab).is_empty()
  }
}
