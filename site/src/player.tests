// Steps that the page's tests share.
import clock { FakeClock }
import json
import test_tabs { BoundingBox, BrowserTab, css, open_blank_tab, open_tab, wait }
import time { Date }
import ./hotels
import ./ledger { Ledger }
import ./season { Season, allowed_melts }
import ./sentence { Melt, Word }

pub fn open_page(address: Str = "/", browser: Str = "tab") -> BrowserTab {
  tab = open_tab(address, browser: browser)
  tab.set_frame_rate(2)
  tab
}

pub fn over_the_door(tab: BrowserTab) -> Text {
  (tab.attribute(css("canvas"), "aria-label") else "").trim_prefix("Over the door: ")
}

// Melts the first hotel's sentence into a dead end, on day 5.
pub fn close_early(tab: BrowserTab) {
  tab.click("Melt S, letter 1 of SPLAYS")
  tab.click("Melt L, letter 2 of PLAYS")
  tab.click(css(".pieces button:nth-child(22)"))  // This is the second THE.
  tab.click("Melt the word STRINGS")
}

// The buttons are in reading order, with each word's after its letters.
pub fn click_piece(tab: BrowserTab, line: [Word], melt: Melt) {
  earlier = line[..melt.word_index()].sum(word => word.size + 1)
  within = if melt is :letter(_, at) { at } else { line[melt.word_index()].size }
  tab.click(css(".pieces button:nth-child({earlier + within + 1})"))
}

pub fn play(tab: BrowserTab, season: Season) {
  for day, melt in season.melts { click_piece(tab, season.lines[day], melt) }
}

pub fn visit(tab: BrowserTab, hotel: Str) {
  tab.click("Hotels")
  tab.click(css(".brochure b", text: hotel))
}

// A page's clock starts on this date, at 09:00 UTC.
pub const first_of_march = Date { year: 2027, month: 3, day: 1 }

pub fn march(day: Int) -> Season { hotels.for_date(first_of_march.with_day(day)).found }

pub fn clock_at(moment: Str) -> FakeClock {
  FakeClock { ms: (time.parse(moment) else panic("it's a timestamp")).ms() }
}

pub fn open_page_in(zone: Str, address: Str = "/") -> BrowserTab {
  tab = open_blank_tab(browser: zone)
  tab.set_time_zone(zone)
  tab.visit(address)
  tab.set_frame_rate(2)
  tab
}

// A hidden tab has no frames to draw, so hours can pass quickly.
pub fn look_away(tab: BrowserTab, time: Duration) {
  tab.hide()
  wait(time)
  tab.show()
}

pub fn carve(tab: BrowserTab, text: Str) {
  tab.click("Carve your own")
  tab.type("Your sentence", text)
  tab.click("Open the hotel")
}

// Takes a whole word wherever it can, and so closes the hotel soon.
pub fn hasty(record: Season) -> Season {
  var season = record.back_to(1)
  loop {
    choices = allowed_melts(season.sentence(), season.weather())
    season =
      season.after([choices.first_where(it => it is :word(_)) else choices.first() else break])
  }

  expect season.day() < record.day()
  season
}

// Puts a date's season in the ledger, as another tab would.
pub fn play_elsewhere(tab: BrowserTab, date: Date, season: Season, is_heard: Bool = true) {
  var ledger = json.decode<Ledger>(tab.stored(:local, "ledger") else "\{}")
  ledger.note(season, date: date)
  tab.store(:local, "ledger", json.encode(ledger), is_heard: is_heard)
}

// Plays just the last melt of a date's season here, since each click takes about half a second.
pub fn finish(tab: BrowserTab, date: Date, season: Season) {
  last = season.melts.size - 1
  play_elsewhere(tab, date, season.back_to(last + 1))
  click_piece(tab, season.lines[last], season.melts[last])
}

pub fn open_touch_screen(address: Str, width: Int, height: Int) -> BrowserTab {
  tab = open_blank_tab()
  tab.set_time_zone("Europe/London")
  tab.add_touch_screen()
  tab.resize(width, height)
  tab.visit(address)
  tab.set_frame_rate(2)
  tab
}

// Taps the middle of a part of the window, whatever is there by now.
pub fn tap_where(tab: BrowserTab, place: BoundingBox) {
  whole = tab.bounding_box(css("html"))
  (x, y) = (place.x + place.width / 2.0, place.y + place.height / 2.0)
  tab.finger_down(css("html"), x - whole.x, y - whole.y)
  tab.finger_up()
}
