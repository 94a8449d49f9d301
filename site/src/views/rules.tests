import test_tabs { css }
import ../judge { find_fault }
import ../player { open_page }
import ../sentence { from_source }

with test_tabs

test "every example in the rules reads properly" {
  tab = open_page()
  tab.click("How to play")
  examples = tab.texts(css("samp"))
  expect examples.size == 11
  for example in examples { expect find_fault(from_source(example)) is none }
}

test "the rules explain the daily hotel" {
  tab = open_page()
  tab.click("How to play")
  for topic in ["The Wayside Inn", "on its own date", "is gold if", "Your streak", "guest book"] {
    expect tab.has_text(css(".rules"), topic)
  }
}

test "the rules explain challenges" {
  tab = open_page()
  tab.click("How to play")
  for topic in ["Challenge a friend", "the longest challenge", "never your best", "isn’t help"] {
    expect tab.has_text(css(".rules"), topic)
  }
}
