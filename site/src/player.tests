// What the page's tests do and read, as a player would. samples.tests has the hotels that they use.
import clock { FakeClock }
import json
import test_tabs { BoundingBox, BrowserTab, css, open_blank_tab, wait }
import time { Date }
import ./hotels
import ./ledger { Ledger }
import ./samples { strangers_short_way }
import ./season { Season }
import ./sentence { Melt, Word }

pub const london = "Europe/London"

// Tabs that name the same browser share its storage. A touch screen has a width and a height.
pub fn open_page(
  address: Str = "/",
  browser: Str = "tab",
  zone: Str = "UTC",
  touch_screen: (Int, Int)? = none,
) -> BrowserTab {
  tab = open_blank_tab(browser: browser)
  tab.set_time_zone(zone)
  if touch_screen is some((width, height)) {
    tab.add_touch_screen()
    tab.resize(width, height)
  }

  tab.visit(address)
  tab.set_frame_rate(2)
  tab
}

pub fn open_touch_screen(address: Str, width: Int, height: Int) -> BrowserTab {
  open_page(address: address, zone: london, touch_screen: (width, height))
}

pub fn clock_at(moment: Str) -> FakeClock {
  FakeClock { ms: (time.parse(moment) else panic("it's a timestamp")).ms() }
}

// A hidden tab has no frames to draw, so hours can pass quickly.
pub fn look_away(tab: BrowserTab, time: Duration) {
  tab.hide()
  wait(time)
  tab.show()
}

pub fn over_the_door(tab: BrowserTab) -> Text {
  (tab.attribute(css("canvas"), "aria-label") else "").trim_prefix("Over the door: ")
}

// Today's number and the record, as in ["Day 2", "Record 12"].
pub fn figures(tab: BrowserTab) -> List<Text> { tab.texts(css(".today, .record")) }

pub fn dateline(tab: BrowserTab) -> List<Text> { tab.texts(css(".dateline")) }

// Closing day's stamp and streak, as in ["Plain stamp.", "Streak 1"].
pub fn award(tab: BrowserTab) -> List<Text> { tab.texts(css(".award b, .award .streak")) }

// Opens Hotels, reads each one's score, and closes it again.
pub fn scores(tab: BrowserTab) -> List<Text> {
  tab.click("Hotels")
  found = tab.texts(css(".score"))
  tab.click("Close")
  found
}

pub fn visit(tab: BrowserTab, hotel: Str) {
  tab.click("Hotels")
  tab.click(css(".brochure b", text: hotel))
}

pub fn carve(tab: BrowserTab, text: Str) {
  tab.click("Carve your own")
  tab.type("Your sentence", text)
  tab.click("Open the hotel")
}

pub fn open_book(tab: BrowserTab) {
  tab.click("Hotels")
  tab.click("Guest book")
}

// Each piece is named as a hint names it.
pub fn melt_all(tab: BrowserTab, pieces: [Text]) {
  for piece in pieces { tab.click("Melt {piece}") }
}

// Melts the first hotel's sentence into a dead end, on day 5.
pub fn close_early(tab: BrowserTab) { melt_all(tab, strangers_short_way) }

// Melts what the hint on the desk says to.
pub fn follow_hint(tab: BrowserTab) {
  advice = tab.texts(css(".note strong"))[0]
  tab.click("Melt {advice.trim_prefix("Try ").trim_suffix(".")}")
}

// The buttons are in reading order, with each word's after its letters.
pub fn click_piece(tab: BrowserTab, line: [Word], melt: Melt) {
  earlier = line[..melt.word_index()].sum(word => word.size + 1)
  within = if melt is :letter(_, at) { at } else { line[melt.word_index()].size }
  tab.click(css(".pieces button:nth-child({earlier + within + 1})"))
}

pub fn play(tab: BrowserTab, season: Season) {
  for day, melt in season.melts { click_piece(tab, season.lines[day], melt) }
}

// Puts a date's season in the ledger, as another tab would.
pub fn play_elsewhere(tab: BrowserTab, date: Date, season: Season, is_heard: Bool = true) {
  var ledger = json.decode<Ledger>(tab.stored(:local, "ledger") else "\{}")
  ledger.note(hotels.venue_on(date), season)
  tab.store(:local, "ledger", json.encode(ledger), is_heard: is_heard)
}

// Plays just the last melt of a date's season here, since each click takes about half a second.
pub fn finish(tab: BrowserTab, date: Date, season: Season) {
  last = season.melts.size - 1
  play_elsewhere(tab, date, season.back_to(last + 1))
  click_piece(tab, season.lines[last], season.melts[last])
}

// Taps the middle of a part of the window, whatever is there by now.
pub fn tap_where(tab: BrowserTab, place: BoundingBox) {
  whole = tab.bounding_box(css("html"))
  (x, y) = (place.x + place.width / 2.0, place.y + place.height / 2.0)
  tab.finger_down(css("html"), x - whole.x, y - whole.y)
  tab.finger_up()
}
