import test_tabs { css }
import ../player { open_page }

with test_tabs

test "the shade is blamed on just one of two like words" {
  tab = open_page()
  tab.click("Melt S, letter 1 of SPLAYS")
  tab.click("Melt L, letter 2 of PLAYS")
  tab.click(css("#piece-3"))
  expect tab.has_text(css(".refusal"), "THE (word 1) is in the shade.")
}

test "a hint or a refusal is gone by the time that its letter is" {
  tab = open_page(address: "/?sentence=sting")
  tab.click("Melt G, letter 5 of STING")
  tab.click("Melt T, letter 2 of STING")
  tab.click("Hint")
  expect tab.has_text(css(".note"), "Try G, letter 4 of SING.")
  tab.click("Melt G, letter 4 of SING")
  expect tab.has_text(css(".note"), "Nothing more can melt")
}
