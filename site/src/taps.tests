// A tap that's aimed at something else never takes help.
import json
import test_tabs { BoundingBox, BrowserTab, css, wait }
import ./almanac { first_date }
import ./guest_book { GuestBook }
import ./hotels
import ./player { clock_at, melt_all, open_page, open_touch_screen, play_elsewhere, tap_where }
import ./samples { eight_day_challenge, march_hotel, march_short_way }

with test_tabs

const sixteen_days: List<Text> = [
  "K, letter 5 of SPARKS",
  "R, letter 4 of SPARS",
  "R, letter 3 of STREAMING",
  "S, letter 1 of STEAMING",
  "R, letter 4 of HEARTHS",
  "S, letter 6 of HEATHS",
  "H, letter 5 of HEATH",
  "S, letter 1 of SPAS",
  "the word TEAMING",
  "the word FROM",
  "the word THE (word 4)",
  "the word ARE",
  "H, letter 1 of HEAT",
  "the word THE",
  "the word PAS",
]

fn stamp_after(tab: BrowserTab, melts: [Text]) -> Text {
  tab.tap("Start over")
  melt_all(tab, melts)
  tab.texts(css(".award b")).join("")
}

test "a second tap where Undo was takes no hint, so the stamp can turn gold" {
  set_time_limit(180s)
  (width, height, pause) =
    each((390, 844, 700ms), (390, 844, 3s), (412, 915, 700ms), (390, 664, 700ms))
  tab = open_touch_screen(march_hotel, width, height)
  melt_all(tab, march_short_way)
  tab.focus("Undo")  // This scrolls to it.
  undo = tab.bounding_box("Undo")
  tap_where(tab, undo)
  wait(pause)
  tap_where(tab, undo)
  expect not tab.has_text(css(".note"), "The concierge")
  expect stamp_after(tab, sixteen_days) == "Gold stamp."
}

test "a tap on Hint itself, just after Undo, is help" {
  set_time_limit(180s)
  tab = open_touch_screen(march_hotel, 390, 844)
  melt_all(tab, march_short_way)
  tab.tap("Undo")
  wait(700ms)
  tab.tap("Hint")
  expect tab.has_text(css(".note"), "Try P, letter 1 of PARKS.")
  expect stamp_after(tab, sixteen_days) == "Plain stamp."
}

// A browser gives a tap that lands on no button to one that's this near.
const fingers_reach = 16.0

fn gap_across(one: BoundingBox, other: BoundingBox) -> F64 {
  max(one.x - (other.x + other.width), other.x - (one.x + one.width))
}

// The desk's text and the page's scrolling move its buttons up and down, so only a gap across
// counts.
test "at any width, Hint is out of reach of every place that Undo or Start over can have" {
  set_time_limit(180s)
  tab = if each(true, false) {
    open_touch_screen(march_hotel, 390, 844)
  } else {
    open_page(address: eight_day_challenge)
  }

  var hints = Map<Int, List<BoundingBox>>(), ways_back = Map<Int, List<BoundingBox>>()
  for day in 1..=8 {
    if day > 1 { tab.click("Melt {march_short_way[day - 2]}") }
    if day == 4 { tab.click("Hint") }
    if day is not (1 | 4 | 7 | 8) { continue }
    for width in [280, 320, 360, 390, 412, 480, 667, 760, 761, 844, 1050, 1051, 1280, 1920] {
      tab.resize(width, 800)
      if day < 8 {
        hints.get_or_insert(width, []).push(tab.bounding_box("Hint"))
      }

      for button in ["Undo", "Start over"] {
        ways_back.get_or_insert(width, []).push(tab.bounding_box(button))
      }
    }
  }

  expect tab.is_visible("Next hotel")
  var crowded = List<Int>()
  for width, places in hints {
    others = ways_back.get(width) else panic("both were measured")
    if places.any(hint => others.any(it => gap_across(hint, it) <= fingers_reach)) {
      crowded.push(width)
    }
  }

  expect crowded == []
}

const new_years_hotel = "/?date=2027-01-01"

const twelve_days: List<Text> = [
  "B, letter 3 of TABLES",
  "T, letter 1 of TALES",
  "B, letter 1 of BRING",
  "D, letter 4 of CARDS",
  "the word THE (word 6)",
  "the word CARS",
  "the word THE",
  "the word AND",
  "the word RING",
  "S, letter 4 of ALES",
  "the word ALE",
]

const all_but_the_last: List<Text> = ["D, letter 4 of CARDS", "the word BRING"]
const closing_melt = "Melt S, letter 4 of CARS"

test "a tap where a letter stood doesn't reveal the record, so the stamp can turn gold"
    with Clock = clock_at("2027-01-01T09:00:00Z") {
  set_time_limit(180s)
  tab = open_touch_screen(new_years_hotel, 768, 1024)
  tab.set_reduced_motion(each(false, true))
  melt_all(tab, all_but_the_last)
  letter = tab.bounding_box("Melt C, letter 1 of CARS")
  tab.tap(closing_melt)
  wait(300ms)
  tap_where(tab, letter)
  expect tab.count(css(".poem li")) == 4
  expect stamp_after(tab, twelve_days) == "Gold stamp."
}

test "a tap on Reveal the record, once it can be seen, is help"
    with Clock = clock_at("2027-01-01T09:00:00Z") {
  set_time_limit(180s)
  tab = open_touch_screen(new_years_hotel, 768, 1024)
  melt_all(tab, all_but_the_last)
  tab.tap(closing_melt)
  wait(2s)
  tab.tap("Reveal the record")
  expect tab.count(css(".poem li")) == 12
  expect stamp_after(tab, twelve_days) == "Plain stamp."
}

// The point on any piece that's nearest to the middle of a button.
fn nearest_point(pieces: [BoundingBox], button: BoundingBox) -> BoundingBox {
  (x, y) = (button.x + button.width / 2.0, button.y + button.height / 2.0)
  points = pieces.map(it => BoundingBox {
    x: x.clamp(it.x + 1.0, it.x + it.width - 1.0),
    y: y.clamp(it.y + 1.0, it.y + it.height - 1.0),
    width: 0.0,
    height: 0.0,
  })

  points.min_by(it => (it.x - x).abs() + (it.y - y).abs()) else panic("there's some ice")
}

// Takes the step, and then taps the ice's old place, as near as it can to the help that's on offer.
fn takes_help(tab: BrowserTab, help: Str, pause: Duration, step: fn()) -> Bool {
  ice = tab.bounding_boxes(css(".pieces button"))
  step()
  wait(pause)
  tap_where(tab, nearest_point(ice, tab.bounding_box(help)))
  had_help(tab)
}

// Help is on show just when it has been counted.
fn had_help(tab: BrowserTab) -> Bool {
  book = json.decode<GuestBook>(tab.stored(:local, "guest_book") else "\{}")
  is_shown = tab.count(css(".poem li")) == 12 or tab.has_text(css(".note"), "The concierge")
  expect book.had_help(first_date) == is_shown
  is_shown
}

const four_days =
  hotels.venue_on(first_date).opening.after([:letter(6, 3), :word(4), :letter(5, 3)])

test "at any size, a tap on the ice takes no help for a second after the closing melt" {
  set_time_limit(180s)
  (width, height) = each(
    (320, 360),
    (390, 844),
    (761, 360),
    (768, 1024),
    (820, 1180),
    (844, 390),
    (1280, 500),
    (1280, 800),
  )
  tab = open_touch_screen(new_years_hotel, width, height)
  for pause in [100ms, 600ms, 1s] {
    play_elsewhere(tab, first_date, four_days.back_to(3))
    tab.focus(closing_melt)
    expect not takes_help(tab, "Reveal the record", pause, () => tab.tap(closing_melt))
  }
}

test "however the hotel closes, a tap on the ice takes no help" {
  set_time_limit(180s)
  tab = open_touch_screen(new_years_hotel, 768, 1024)
  play_elsewhere(tab, first_date, four_days.back_to(3))
  wait(2s)
  way = each("key", "another tab", "catching up")
  expect not takes_help(tab, "Reveal the record", 600ms, () => {
    if way != "key" {
      play_elsewhere(tab, first_date, four_days, is_heard: way == "another tab")
    }

    if way != "another tab" { tab.press_in(closing_melt, "enter") }
  })
}

test "a tap on the ice takes no hint when a melt ends a bad link's message, and the desk moves up" {
  set_time_limit(180s)
  tab = open_touch_screen(new_years_hotel, each(320, 390, 761), 1024)
  play_elsewhere(tab, first_date, four_days.back_to(2))
  tab.visit("/?sentence={"w".repeat(44)}")
  expect not takes_help(tab, "Hint", 600ms, () => tab.tap("Melt the word BRING"))
}

test "Reveal the record works at once by the keyboard, and by a tap where it's clear of the ice" {
  set_time_limit(180s)
  (width, is_by_key) = each((768, true), (390, false), (1280, false))
  tab = open_touch_screen(new_years_hotel, width, 1024)
  play_elsewhere(tab, first_date, four_days.back_to(3))
  tab.tap(closing_melt)
  if is_by_key { tab.press_in("Your poem", "right") } else { tab.tap("Reveal the record") }
  expect had_help(tab)
}
