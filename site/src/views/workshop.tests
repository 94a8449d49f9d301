import test_tabs { BrowserTab, css }
import ../player { carve, figures, open_page, over_the_door, visit }

with test_tabs

fn verdict(tab: BrowserTab, text: Str) -> Text {
  tab.type("Your sentence", text)
  expect tab.is_disabled("Open the hotel")
  tab.texts(css(".workshop .note")).join("")
}

test "a sentence that can't be played is turned away, with the reason" {
  tab = open_page()
  tab.click("Carve your own")
  expect verdict(tab, " ").starts_with("Words that hide")
  expect verdict(tab, "the zebra sings") == "ZEBRA isn’t a word that the hotel knows."
  expect verdict(tab, "we sings")
    == "The grammar fails at SINGS: it doesn’t agree with its subject."
  expect verdict(tab, "the café melts") == "Only the letters A to Z can be carved."
  expect verdict(tab, "sing and ".repeat(6) + "eat") == "Only 44 letters fit over the door."
  expect verdict(tab, "go") == "That reads properly, but nothing could melt from it."
  tab.press("enter")
  tab.click("Close")
  expect over_the_door(tab) == "THE STRANGER SPLAYS THE STRINGS"
  tab.click("Carve your own")
  expect tab.value("Your sentence") == "go"
}

test "a carved sentence gets a record, and its address opens it for a friend" {
  tab = open_page()
  carve(tab, "She splays.")
  tab.click("Melt S, letter 1 of SHE")
  expect figures(tab) == ["Day 2", "Record 4"]
  expect over_the_door(open_page(address: tab.address(), browser: "friend")) == "SHE SPLAYS"
  expect over_the_door(open_page()) == "HE SPLAYS"
}

test "the address still opens a carved sentence for a friend, on the carver's next visit" {
  set_time_limit(120s)
  tab = open_page()
  carve(tab, "She splays.")
  expect over_the_door(open_page(address: open_page().address(), browser: "friend")) == "SHE SPLAYS"
}

test "a link doesn't pull the player back after they've moved on" {
  tab = open_page(address: "/?sentence=she+splays")
  expect over_the_door(tab) == "SHE SPLAYS"
  visit(tab, "The Bestiary")
  tab.reload()
  expect over_the_door(tab) == "FOUR COLD BEASTS FEAST THERE"
}

test "a link to a sentence that doesn't read opens the first hotel" {
  tab = open_page(address: "/?sentence=she+splay")
  expect over_the_door(tab) == "THE STRANGER SPLAYS THE STRINGS"
}

test "the desk says when it's the sun that closed the hotel" {
  tab = open_page(address: "/?sentence=your+cold+walrus+splays")
  tab.click("Melt Y, letter 1 of YOUR")
  tab.click("Melt the word COLD")
  expect tab.has_text(
    css(".note"),
    "Nothing on the sunny side can melt, so the hotel closes after 3 days.",
  )
}

test "a sentence that can be played is told what shares it, and what sends a score" {
  tab = open_page()
  tab.click("Carve your own")
  tab.type("Your sentence", "SHE SWINGS THE GOLD CROWNS")
  expect tab.texts(css(".workshop .note")) == [
    "That reads properly. Once it’s open, the page’s address shares the sentence. On closing day, “Challenge a friend” sends your score.",
  ]
}

test "no advice promises more of the page's address than it brings" {
  set_time_limit(120s)
  tab = open_page()
  tab.click("How to play")
  var advice = tab.texts(css(".rules :is(p, li)"))
  tab.click("Close")
  tab.click("Carve your own")
  tab.type("Your sentence", "sting")
  advice.extend(tab.texts(css(".workshop .note")))
  tab.click("Open the hotel")
  tab.click("Melt T, letter 2 of STING")
  tab.click("Melt G, letter 4 of SING")

  friend = open_page(address: tab.address(), browser: "friend")
  expect over_the_door(friend) == "STING" and friend.count(css(".rival")) == 0
  promises = advice.join(" ").lower_ascii().split('.').list().filter(it => it.contains("address"))
  expect promises.size >= 2
  expect promises.filter(it => ["challenge", "score", "best"].any(word => it.contains(word))) == []
}
