import json
import test_tabs { BrowserTab, css, wait }
import ../challenges { Challenges }
import ../guest_book { GuestBook }
import ../ledger { Ledger }
import ../player {
  carve, clock_at, finish, london, look_away, open_book, open_page, over_the_door, play,
}
import ../samples { first_of_march, hasty, march, march_hotel }
import ../stay { Stay }

with test_tabs

fn heading(tab: BrowserTab) -> List<Text> { tab.texts(css(".guest-book h3, .guest-book .streak")) }

fn square(day: Int) -> Text { css("#date-{day}") }

fn openable(tab: BrowserTab) -> Int { tab.count(css(".guest-book .plain:enabled")) }

// Saves what closing each of these hotels on its date would. Every third has a gold stamp.
fn save_play(tab: BrowserTab, dates: [Date]) {
  var ledger = Ledger {}, book = GuestBook()
  for date in dates {
    hotel = hotels.for_date(date)
    ledger.note(hotel.venue(), hotel.search_season)
    if date.day % 3 != 0 { book.note_help(date) }
    book.note_melt(Stay(hotel, ledger, Challenges()), date)
  }

  tab.store(:local, "ledger", json.encode(ledger))
  tab.store(:local, "guest_book", json.encode(book))
}

test "the guest book opens any date from the first through today" {
  set_time_limit(120s)
  tab = open_page()
  open_book(tab)
  expect heading(tab) == ["March 2027", "Streak 0"] and openable(tab) == 1
  expect tab.count(css(".guest-book li")) == 31 and tab.is_disabled("2 March 2027")
  expect tab.attribute("Next month", "aria-disabled") == "true"
  tab.click("Previous month")
  expect heading(tab)[0] == "February 2027" and openable(tab) == 28
  tab.click("Previous month")
  tab.press("enter")
  expect heading(tab)[0] == "January 2027" and tab.is_focused("Previous month")

  // 1 January 2027 is a Friday.
  expect tab.bounding_box(square(1)).x == tab.bounding_box(css(".weekdays span", text: "Fri")).x
  tab.click("1 January 2027")
  expect over_the_door(tab) == "CLEAR THE TABLES AND BRING THE CARDS"
  expect tab.address() == "/?date=2027-01-01" and heading(tab).is_empty()
}

test "the guest book has the date's best and its poem, and not the carved hotel's" {
  set_time_limit(120s)
  tab = open_page(address: march_hotel)
  play(tab, march(1).back_to(3))
  carve(tab, "the sparks are streaming from the hearths")
  tab.click("Melt S, letter 1 of SPARKS")
  open_book(tab)
  expect tab.texts(square(1)) == ["1 3 days"] and tab.count(css(".guest-book li .stamp")) == 0
  expect tab.count(css(".guest-book button", text: "Best poem")) == 1
  tab.click("Best poem, 1 March 2027")
  expect tab.count(css(".keepsake .poem li")) == 3
  tab.click("Copy the poem")
  expect (tab.copied() else "").starts_with("The Wayside Inn, 1 March 2027\n")
  expect over_the_door(tab) == "THE PARKS ARE STREAMING FROM THE HEARTHS"
}

test "a missed day ends the streak, and closing its hotel late doesn't mend that" {
  set_time_limit(240s)
  tab = open_page()
  for day in 1..=3 {
    tab.click("Today’s hotel")
    finish(tab, first_of_march.with_day(day), hasty(march(day)))
    look_away(tab, 24h)
  }

  open_book(tab)
  expect heading(tab)[1] == "Streak 3" and openable(tab) == 4
  look_away(tab, 24h)
  expect heading(tab)[1] == "Streak 0" and openable(tab) == 5

  tab.click("4 March 2027")
  finish(tab, first_of_march.with_day(4), march(4))
  open_book(tab)
  expect tab.name_of(square(3)) == "3 March 2027. Plain stamp. Best: {hasty(march(3)).day()} days"
  expect tab.name_of(square(4)) == "4 March 2027. Best: {march(4).day()} days"
  expect tab.is_visible("Best poem, 4 March 2027") and heading(tab)[1] == "Streak 0"

  tab.click("5 March 2027")
  finish(tab, first_of_march.with_day(5), march(5))
  open_book(tab)
  expect heading(tab)[1] == "Streak 1"
  expect ["plain", "gold"].map(it => tab.count(css(".guest-book li .{it}-stamp"))) == [3, 1]
}

test "an open guest book moves on to a new month at midnight"
    with Clock = clock_at("2027-03-31T23:59:55Z") {
  set_time_limit(120s)
  tab = open_page()
  open_book(tab)
  expect heading(tab)[0] == "March 2027" and openable(tab) == 31
  wait(6s)
  expect heading(tab)[0] == "April 2027" and openable(tab) == 1
}

test "after the clock goes back, later stamps are kept and shown, but their hotels stay shut" {
  set_time_limit(120s)
  tab = open_page()
  save_play(tab, [Date { year: 2027, month: 4, day: 3 }])
  tab.click("Today’s hotel")
  finish(tab, first_of_march, march(1))
  tab.reload()
  open_book(tab)
  tab.click("Next month")
  expect heading(tab) == ["April 2027", "Streak 1"] and openable(tab) == 0
  expect tab.name_of(square(3)).starts_with("3 April 2027. Gold stamp. Best: ")
}

test "the guest book works by keyboard" {
  set_time_limit(120s)
  tab = open_page()
  save_play(tab, [Date { year: 2027, month: 2, day: 9 }])
  tab.press_in("Hotels", "enter")
  tab.press_in("All hotels", "right")
  for _ in 0..4 {
    if not tab.is_focused("Previous month") { tab.press("tab") }
  }

  for key in ["enter", "tab", "tab", "up", "down", "right", "tab", "enter"] { tab.press(key) }
  expect tab.texts(css(".keepsake .paper h2")) == ["The Wayside Inn, 9 February 2027"]
  for key in ["escape", "tab", "enter"] { tab.press(key) }
  expect tab.address() == "/?date=2027-02-10"
}

test "after a year of play, the guest book has every date and fits a phone"
    with Clock = clock_at("2027-12-31T09:00:00Z") {
  set_time_limit(240s)
  tab = open_page()
  save_play(tab, first_date.through(Date { year: 2027, month: 12, day: 31 }))
  tab.resize(320, 700)
  open_book(tab)
  expect heading(tab) == ["December 2027", "Streak 365"]
  expect ["plain", "gold"].map(it => tab.count(css(".guest-book li .{it}-stamp"))) == [21, 10]
  expect not tab.overflows_horizontally(css("html, dialog, .guest-book, .guest-book li"))
  for box in tab.bounding_boxes(css(".guest-book li button")) {
    expect box.width >= 34.0 and box.height >= 34.0 and box.x + box.width <= 320.0
  }
}

test "what was saved before there were dates comes back whole, with no stamp" {
  set_time_limit(120s)
  five = `[{"letter":[2,0]},{"letter":[2,1]},{"word":3},{"word":3}]`
  rest = `"THE STRANGER SPLAYS THE STRINGS":{"current":` + five + `,"best":` + five + `}`
  carved = `"SHE SPLAYS":{"current":[{"letter":[0,0]}],"best":[{"letter":[0,0]}]}`
  tab = open_page()
  tab.store(
    :local,
    "ledger",
    `{"last_visited":"SHE SPLAYS","entries":{` + rest + `,` + carved + `}}`,
  )
  tab.visit("/")
  expect over_the_door(tab) == "HE SPLAYS" and tab.texts(css(".today")) == ["Day 2"]
  tab.click("Hotels")
  expect tab.texts(css(".score"))[0] == "5 of 12 days"
  tab.click("Guest book")
  expect heading(tab)[1] == "Streak 0" and tab.count(css(".guest-book li .stamp")) == 0
}

test "a melt at tomorrow's hotel lets the guest book turn to its month, and no further"
    with Clock = clock_at("2027-03-31T08:00:00Z") {
  set_time_limit(120s)
  tab = open_page(address: "/?date=2027-04-01", zone: london)
  open_book(tab)
  expect heading(tab)[0] == "March 2027" and tab.attribute("Next month", "aria-disabled") == "true"
  tab.click("Close")
  tab.click("Melt R, letter 5 of MINERS")
  open_book(tab)
  expect heading(tab)[0] == "March 2027"
  tab.click("Next month")
  expect heading(tab)[0] == "April 2027" and tab.attribute("Next month", "aria-disabled") == "true"
  expect tab.texts(square(1)) == ["1 2 days"] and tab.is_disabled(square(1))
  tab.click("Best poem, 1 April 2027")
  expect tab.texts(css(".keepsake .paper h2")) == ["The Wayside Inn, 1 April 2027"]
  expect tab.texts(css(".keepsake .poem li"))
    == ["The miners found gold beneath the spring,", "The mines found gold beneath the spring."]
}
