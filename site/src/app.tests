import test_tabs { BrowserTab, css, open_tab }

with test_tabs

fn over_the_door(tab: BrowserTab) -> Text {
  (tab.attribute(css("canvas"), "aria-label") else "").trim_prefix("Over the door: ")
}

test "a letter melts, and so does a word" {
  tab = open_tab("/")
  expect over_the_door(tab) == "THE STRANGER SPLAYS THE STRINGS"
  tab.click("Melt S, letter 1 of SPLAYS")
  expect over_the_door(tab) == "THE STRANGER PLAYS THE STRINGS"
  tab.click(css(".pieces button:nth-child(23)"))
  expect over_the_door(tab) == "THE STRANGER PLAYS STRINGS"
}

test "a refusal names the unknown word, and leaves the sentence alone" {
  tab = open_tab("/")
  tab.click("Melt E, letter 7 of STRANGER")
  expect tab.texts(css(".desk p"))
    == ["THE STRANGR SPLAYS THE STRINGS", "STRANGR isn’t a word that the hotel knows."]
  expect tab.texts(css("mark")) == ["STRANGR"]
  expect over_the_door(tab) == "THE STRANGER SPLAYS THE STRINGS"
}

test "a refusal shows where the grammar failed, until the next melt" {
  tab = open_tab("/")
  tab.click("Melt the word STRANGER")
  expect tab.texts(css(".refusal")) == ["The grammar fails at SPLAYS: THE needs a noun after it."]
  expect tab.texts(css("mark")) == ["SPLAYS"]
  tab.click("Melt S, letter 1 of SPLAYS")
  expect tab.count(css(".refusal")) == 0
}

test "on a sunny day, the shaded side won't melt" {
  tab = open_tab("/")
  tab.click("Melt S, letter 1 of SPLAYS")
  tab.click("Melt L, letter 2 of PLAYS")
  tab.click("Melt R, letter 8 of STRANGER")
  expect tab.texts(css(".refusal"))
    == ["STRANGER is in the shade. The sun is on the right, so only the last half can melt."]
  tab.click("Melt R, letter 3 of STRINGS")
  expect over_the_door(tab) == "THE STRANGER PAYS THE STINGS"
}
