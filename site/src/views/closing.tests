import test_tabs { BrowserTab, css }
import ../hotels
import ../player { click_piece, close_early, figures, open_page, over_the_door, play, visit }
import ../samples { hotel_under, typed_link }
import ../search { longest_from }

with test_tabs

const short_poem: List<Text> = [
  "The stranger splays the strings,",
  "The stranger plays the strings,",
  "The stranger pays the strings,",
  "The stranger pays strings,",
  "The stranger pays.",
]

test "closing day brings a poem of every sentence, which can be copied" {
  tab = open_page()
  close_early(tab)
  expect tab.texts(css(".poem li")) == short_poem
  expect tab.texts(css(".melting:not(:empty)")) == ["s", "l", "the", "strings"]
  expect tab.texts(css(".note"))
    == ["Nothing more can melt, so the hotel closes after 5 days. The record is 7 days longer."]
  expect tab.count(css(".pieces button")) == 0
  tab.click("Copy the poem")
  expect tab.copied() == "The Stranger’s Rest\n21 March to 25 March\n\n{short_poem.join("\n")}\n"
  expect tab.is_visible("The poem is copied.")
}

test "the record's poem has a line for each day that's advertised" {
  tab = open_page()
  close_early(tab)
  tab.click("Reveal the record")
  expect tab.count(css(".poem li")) == 12
  expect tab.texts(css(".dates")) == ["21 March to 1 April"]
  tab.click("Copy the poem")
  expect tab.copied()
    == "The Stranger’s Rest\n21 March to 1 April\n\n{tab.texts(css(".poem li")).join("\n")}\n"
}

test "Undo opens a closed hotel again" {
  tab = open_page()
  close_early(tab)
  tab.click("Undo")
  expect tab.count(css(".poem li")) == 0
  tab.click("Melt R, letter 3 of STRINGS")
  expect over_the_door(tab) == "THE STRANGER PAYS STINGS"
}

test "the record can be played on the page" {
  tab = open_page()
  play(tab, hotels.all()[0].search_season)
  expect tab.texts(css(".note"))
    == ["Nothing more can melt, so the hotel closes after 12 days. That equals the record!"]
  tab.click("Hotels")
  expect tab.texts(css(".score.matched")) == ["12 of 12 days"]
}

test "a carved sentence's record can be beaten, and the desk says so" {
  set_time_limit(120s)

  // The page's own search finds 21 days for this one, and a wider search finds 23.
  text = "these cold beasts startled their planets there"
  hotel = hotel_under(text)
  better = longest_from(hotel.opening(), width: 1500)
  tab = open_page(address: typed_link(text))
  play(tab, better.back_to(22))
  expect figures(tab) == ["Day 22", "Record 22"]
  expect tab.texts(css(".forecast [aria-current=true]")) == ["22 Cloudy"]

  click_piece(tab, better.lines[21], better.melts[21])
  expect tab.texts(css(".note"))
    == ["Nothing more can melt, so the hotel closes after 23 days. The record is yours!"]
  expect tab.count(css(".poem li")) == 23
  tab.click("Reveal the record")
  expect tab.count(css(".poem li")) == 23
}

test "a season that's one day short doesn't equal the record" {
  tab = open_page(address: "/?sentence=she+splays")
  tab.click("Melt S, letter 1 of SHE")
  tab.click("Melt S, letter 1 of SPLAYS")
  expect tab.texts(css(".note")) == [
    "Nothing on the sunny side can melt, so the hotel closes after 3 days. The record is 1 day longer.",
  ]
}

test "both poems have each sentence that was over the door, in order" {
  tab = open_page()
  record = hotels.all()[0].search_season
  var displayed: List<Text> = [over_the_door(tab)]
  for day, melt in record.melts {
    click_piece(tab, record.lines[day], melt)
    displayed.push(over_the_door(tab))
  }

  for author in ["Reveal the record", "Your poem"] {
    tab.click(author)
    expect tab.texts(css(".poem li")).join(" ").upper_ascii() == "{displayed.join(", ")}."
  }
}

test "revealing one hotel's record doesn't give away another's" {
  tab = open_page()
  close_early(tab)
  visit(tab, "Plover Lodge")
  play(tab, hotels.all()[1].search_season)
  tab.click("Reveal the record")
  visit(tab, "The Stranger’s Rest")
  expect tab.texts(css(".poem li")) == short_poem
}

fn says_below(tab: BrowserTab) -> Bool { tab.has_text(css(".note"), "Its poem is below.") }

test "on a tablet, where the poem is beside the desk, it isn't said to be below" {
  set_time_limit(120s)
  tab = open_page()
  close_early(tab)
  for width in [760, 761, 768, 769] {
    tab.resize(width, 1024)
    expect says_below(tab) == (width == 760)
  }
}

test "at any width, the desk says that the poem is below just when it is" {
  set_time_limit(120s)
  tab = open_page()
  close_early(tab)
  var misled = List<Int>()
  for width in [320, 390, 480, 640, 759, 760, 761, 764, 767, 768, 769, 900, 1050, 1051, 1920] {
    tab.resize(width, 800)
    desk = tab.bounding_box(css(".desk"))
    is_below = tab.bounding_box(css(".closing")).y >= desk.y + desk.height
    if says_below(tab) != is_below { misled.push(width) }
  }

  expect misled == []
}
