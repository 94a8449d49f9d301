import test_tabs { css }
import ../player { figures, open_page, visit }

with test_tabs

test "the strip shows today, the record and the weather up to it" {
  tab = open_page()
  tab.click("Melt S, letter 1 of SPLAYS")
  tab.click("Melt the word STRINGS")  // This is refused, and so costs no day.
  expect figures(tab) == ["Day 2", "Record 12"]
  expect tab.texts(css(".forecast [aria-current=true]")) == ["2 Cloudy"]
  expect tab.texts(css(".forecast .past")) == ["1 Cloudy"]
  expect tab.count(css(".forecast li")) == 12
  expect tab.texts(css(".forecast li:not(.cloud)"))
    == ["3 Sun on the right", "6 Sun on the left", "10 Sun on the right"]
}

test "the longest forecast fits a tablet" {
  tab = open_page()
  tab.resize(780, 1000)
  visit(tab, "The Grand Observatory")
  expect tab.count(css(".forecast li")) == 26
  expect not tab.overflows_horizontally(css("html"))
}

test "every day's icon sits clear of its edges, at any width" {
  set_time_limit(120s)
  tab = open_page(address: "/?sentence=many+sparkling+planets+startled+your+friends")
  for width in [390, 320, 360, 760, 780, 1000, 1280] {
    tab.resize(width, 900)
    icons = tab.bounding_boxes(css(".forecast svg"))
    expect icons.size == 26
    for i, day in tab.bounding_boxes(css(".forecast li")) {
      // Today's ring takes up the first two pixels.
      left = icons[i].x - day.x
      expect min(left, day.width - icons[i].width - left) >= 3.5
    }
  }
}
