import test_tabs { BrowserTab, css }
import ../player { open_page }

with test_tabs

// Reads the faulty sentence in one part of the page, with brackets around whatever is marked.
fn marked_line(tab: BrowserTab, part: Str) -> Text {
  var words = tab.texts(css("{part} .line > *"))
  for i, edit word in words {
    if tab.count(css("{part} .line > mark:nth-child({i + 1})")) > 0 { word = "[{word}]" }
  }

  words.join(" ")
}

fn marked_draft(tab: BrowserTab, text: Str) -> Text {
  tab.type("Your sentence", text)
  marked_line(tab, ".workshop")
}

test "where a word comes twice, the mark is on the one at which the grammar failed" {
  tab = open_page()
  tab.click("Melt S, letter 1 of SPLAYS")
  tab.click("Melt S, letter 5 of PLAYS")
  expect tab.texts(css(".refusal")) == [
    "The grammar fails at THE (word 4): PLAY needs a verb after it. PLAY, as a verb, doesn’t agree with its subject.",
  ]
  expect marked_line(tab, ".desk") == "THE STRANGER PLAY [THE] STRINGS"
}

test "the mark's place is counted in the sentence that the melt would have left" {
  tab = open_page()
  tab.click("Melt the word SPLAYS")
  expect marked_line(tab, ".desk") == "THE STRANGER [THE] STRINGS"
  tab.click("Melt the word STRINGS")
  expect marked_line(tab, ".desk") == "THE STRANGER SPLAYS THE […]"
  expect tab.texts(css(".refusal")) == ["The grammar fails at the end: THE needs a noun after it."]
}

test "a typed sentence gets one mark too, whether it's on the first word or the last" {
  tab = open_page()
  tab.click("Carve your own")
  expect marked_draft(tab, "of ice of") == "[OF] ICE OF"
  expect marked_draft(tab, "the the") == "THE [THE]"
  expect marked_draft(tab, "the the zz zz") == "THE THE [ZZ] ZZ"
}
