import random
import test_tabs { css }
import ./hotels
import ./player { open_page, over_the_door, play, visit }

with test_tabs

test "a letter melts, and so does a word" {
  tab = open_page()
  expect over_the_door(tab) == "THE STRANGER SPLAYS THE STRINGS"
  tab.click("Melt S, letter 1 of SPLAYS")
  expect over_the_door(tab) == "THE STRANGER PLAYS THE STRINGS"
  tab.click(css(".pieces button:nth-child(23)"))
  expect over_the_door(tab) == "THE STRANGER PLAYS STRINGS"
}

test "a refusal names the unknown word, and leaves the sentence alone" {
  tab = open_page()
  tab.click("Melt E, letter 7 of STRANGER")
  expect tab.texts(css(".desk p"))
    == ["THE STRANGR SPLAYS THE STRINGS", "STRANGR isn’t a word that the hotel knows."]
  expect tab.texts(css("mark")) == ["STRANGR"]
  expect over_the_door(tab) == "THE STRANGER SPLAYS THE STRINGS"
}

test "a refusal shows where the grammar failed, until the next melt" {
  tab = open_page()
  tab.click("Melt the word STRANGER")
  expect tab.texts(css(".refusal")) == ["The grammar fails at SPLAYS: THE needs a noun after it."]
  expect tab.texts(css("mark")) == ["SPLAYS"]
  tab.click("Melt S, letter 1 of SPLAYS")
  expect tab.count(css(".refusal")) == 0
}

test "a refusal adds that a verb doesn't agree, when that's why it was read as a noun" {
  tab = open_page()
  tab.click("Melt S, letter 1 of SPLAYS")
  tab.click("Melt S, letter 5 of PLAYS")
  expect tab.texts(css(".refusal")) == [
    "The grammar fails at THE (word 4): PLAY needs a verb after it. PLAY, as a verb, doesn’t agree with its subject.",
  ]
}

test "on a sunny day, the shaded side won't melt" {
  tab = open_page()
  tab.click("Melt S, letter 1 of SPLAYS")
  tab.click("Melt L, letter 2 of PLAYS")
  tab.click("Melt R, letter 8 of STRANGER")
  expect tab.texts(css(".refusal"))
    == ["STRANGER is in the shade. The sun is on the right, so only the last half can melt."]
  tab.click("Melt R, letter 3 of STRINGS")
  expect over_the_door(tab) == "THE STRANGER PAYS THE STINGS"
}

test "on a sunny day, the shade is blamed only on the shaded side" {
  tab = open_page()
  tab.click("Melt S, letter 1 of SPLAYS")
  tab.click("Melt L, letter 2 of PLAYS")
  tab.click("Melt I, letter 4 of STRINGS")
  expect tab.texts(css(".refusal")) == ["STRNGS isn’t a word that the hotel knows."]
  tab.click("Melt E, letter 7 of STRANGER")
  expect tab.texts(css(".refusal"))
    == ["STRANGER is in the shade. The sun is on the right, so only the last half can melt."]

  visit(tab, "Plover Lodge")
  tab.click("Melt O, letter 2 of GOLD")
  expect tab.texts(css(".refusal")) == ["GLD isn’t a word that the hotel knows."]
  tab.click("Melt the word NEVER")
  expect tab.texts(css(".refusal"))
    == ["NEVER is in the shade. The sun is on the left, so only the first half can melt."]
}

test "Undo takes back one day, and Start over takes back all of them" {
  tab = open_page()
  expect tab.is_disabled("Undo") and tab.is_disabled("Start over")
  tab.click("Melt S, letter 1 of SPLAYS")
  tab.click("Melt L, letter 2 of PLAYS")
  tab.click("Melt the word STRANGER")
  tab.click("Undo")
  expect tab.texts(css(".desk p"))
    == ["THE STRANGER PLAYS THE STRINGS", "It’s cloudy, so anything may melt."]
  tab.click("Melt R, letter 3 of STRINGS")
  tab.click("Start over")
  expect over_the_door(tab) == "THE STRANGER SPLAYS THE STRINGS"
}

test "a double click melts only one letter" {
  tab = open_page()
  tab.double_click("Melt S, letter 1 of SPLAYS")
  expect over_the_door(tab) == "THE STRANGER PLAYS THE STRINGS"
  expect tab.count(css(".refusal")) == 0
}

test "the desk shows a word changing its part of speech" {
  tab = open_page()
  stranger = css(".glossed span", text: "STRANGER")
  expect tab.attribute(stranger, "data-part") == "noun"
  play(tab, hotels.all()[0].search_season.back_to(5))
  expect over_the_door(tab) == "THE STRANGER PLAY STINGS"
  expect tab.attribute(stranger, "data-part") == "adjective"
}

test "a hint says what to melt, and how far that can lead" {
  tab = open_page()
  tab.click("Hint")
  expect tab.texts(css(".note"))
    == ["Try S, letter 1 of SPLAYS. The concierge sees a way to day 12."]
  expect over_the_door(tab) == "THE STRANGER SPLAYS THE STRINGS"
  tab.click("Melt P, letter 2 of SPLAYS")
  tab.click("Hint")
  expect tab.has_text(css(".note"), "but none to the record from here.")
}

test "the game can be played from the keyboard" {
  tab = open_page()
  tab.focus(css("#piece-0"))
  for _ in 0..6 { tab.press("left") }
  tab.press("enter")
  expect over_the_door(tab) == "THE STRANGER SPLAYS THE STINGS"
  expect tab.is_focused("Melt I, letter 3 of STINGS")
  tab.press("h")
  expect tab.has_text(css(".note"), "The concierge sees")
  tab.press("u")
  tab.press("u")
  expect over_the_door(tab) == "THE STRANGER SPLAYS THE STRINGS"
}

test "the arrows go on from the focused letter after an undo" {
  tab = open_page()
  tab.press_in("Melt S, letter 1 of SPLAYS", "enter")
  tab.press("u")
  expect tab.is_focused("Melt P, letter 2 of SPLAYS")
  tab.press("right")
  expect tab.name_of(css(":focus")) == "Melt L, letter 3 of SPLAYS"
}

test "whatever keys are pressed, the sentence's one tab stop is the piece that has the focus" {
  set_time_limit(120s)
  var dice = random.new(each(1, 2))

  // Most of these pieces can melt, and there are too many for the hotel to close.
  tab = open_page(address: "/?sentence={"o+".repeat(12)}go")
  tab.focus(css("#piece-8"))
  for _ in 0..20 {
    tab.press(["left", "right", "enter", "u"][dice.below(4)])
    expect tab.attribute(css(".pieces [tabindex='0']"), "id") == tab.attribute(css(":focus"), "id")
  }
}

test "the longest sentence fits a phone, in letters that a finger can hit" {
  tab = open_page()
  tab.resize(390, 800)
  visit(tab, "The Grand Observatory")
  letter = tab.bounding_box("Melt A, letter 2 of MANY")
  expect letter.width >= 22.0 and letter.height >= 44.0
  tab.tap("Melt M, letter 1 of MANY")
  expect over_the_door(tab) == "ANY SPARKLING PLANETS STARTLED YOUR FRIENDS"
  expect not tab.overflows_horizontally(css("html"))
}

test "clicking about at random breaks nothing" {
  set_time_limit(120s)
  open_page().run_random_steps(60)
}

test "the page stays muted after a reload" {
  tab = open_page()
  tab.click("Mute")
  tab.reload()
  tab.click("Unmute")
  expect tab.is_visible("Mute")
}

const style_sheet: Str = embed "../style.css"

// The selectors of the rules that have this declaration.
fn selectors_with(styles: Str, declaration: Str) -> List<Text> {
  var found = List<Text>()
  for rule in styles.split('}') {
    (selectors, some(body)) = rule.cut('{') else continue
    if not body.contains(declaration) { continue }
    for selector in selectors.split(',') { found.push(selector.trim()) }
  }

  found.sorted()
}

// A test's steps finish any CSS animation, so this reads the style sheet in place of the page.
test "every CSS animation is turned off for someone who wants less motion" {
  (usual, reduced) = style_sheet.cut_text("@media (prefers-reduced-motion: reduce) \{")
  animated = selectors_with(usual, "animation:")
  expect animated.has(".poem li")
  expect selectors_with(reduced else "", "animation: none") == animated
}
