import random
import test_tabs { BoundingBox, BrowserTab, css, wait }
import ../player { figures, open_touch_screen, tap_where }
import ../samples { march, march_hotel }
import ../scene/layout { lay_out }
import ../season { refusal }

with test_tabs

fn ice(tab: BrowserTab) -> List<BoundingBox> { tab.bounding_boxes(css(".pieces button")) }

fn is_inside(box: BoundingBox, width: Int, height: Int) -> Bool {
  0.0 <= box.x <= F64(width) - box.width and 0.0 <= box.y <= F64(height) - box.height
}

test "on a short screen, each kind of refusal is in sight, and no letter moves" {
  set_time_limit(180s)
  (width, height) = each((844, 390), (375, 553), (667, 375))
  tab = open_touch_screen(march_hotel, width, height)
  for (piece, reason) in [
    ("P, letter 2 of SPARKS", "SARKS isn’t a word that the hotel knows."),
    (
      "R, letter 4 of HEARTHS",
      "HEARTHS is in the shade. The sun is on the left, so only the first half can melt.",
    ),
    ("the word ARE", "The grammar fails at STREAMING: SPARKS needs a verb after it."),
  ] {
    tab.focus("Melt {piece}")  // This scrolls to it.
    before = ice(tab)
    tap_where(tab, tab.bounding_box("Melt {piece}"))
    expect tab.texts(css(".refusal")) == [reason]
    expect is_inside(tab.bounding_box(css(".refusal")), width, height)
    expect ice(tab) == before
  }

  tab.focus("Melt K, letter 5 of SPARKS")
  tap_where(tab, tab.bounding_box("Melt K, letter 5 of SPARKS"))
  expect figures(tab) == ["Day 2", "Record 16"] and tab.count(css(".refusal")) == 0
}

// The part that's in the window of each piece that can't melt on the first day.
fn refused_in_sight(tab: BrowserTab, height: Int) -> List<BoundingBox> {
  opening = march(1).back_to(1)
  spots = lay_out(opening.sentence(), layout.wide.panel)
  var parts = List<BoundingBox>()
  for i, box in ice(tab) {
    if refusal(opening.sentence(), opening.weather(), spots[i].melt) is none { continue }
    (top, bottom) = (max(box.y, 0.0), min(box.y + box.height, F64(height)))
    if bottom - top >= 8.0 {
      parts.push(BoundingBox { ..box, y: top, height: bottom - top })
    }
  }

  parts
}

test "in any window, however it's scrolled, a refusal is in sight and the letters stay put" {
  set_time_limit(180s)
  (width, height) =
    each((320, 360), (375, 553), (390, 844), (480, 360), (760, 500), (761, 360), (1920, 360))
  tab = open_touch_screen(march_hotel, width, height)
  var dice = random.new(width)

  // It starts at the foot of the page, where a desk that got shorter would move everything.
  for distance in [2000.0, -90.0, -90.0, -90.0, -2000.0] {
    tab.scroll_by(css("html"), 0.0, distance)
    (before, parts) = (ice(tab), refused_in_sight(tab, height))
    lowest = parts.max_by(it => it.y) else continue
    for part in [parts[dice.below(parts.size)], lowest, parts[0]] {
      tap_where(tab, part)
      expect is_inside(tab.bounding_box(css(".refusal")), width, height)
      expect ice(tab) == before
    }
  }

  expect figures(tab) == ["Day 1", "Record 16"] and tab.count(css(".refusal")) == 1
}

test "a refusal that has risen leaves the letters clear, and goes back when the desk is in sight" {
  set_time_limit(180s)
  (width, height) = each((320, 360), (844, 390))
  tab = open_touch_screen(march_hotel, width, height)
  tab.tap("Melt R, letter 4 of HEARTHS")
  message = tab.bounding_box(css(".refusal"))
  expect not ice(tab).any(it => it.overlaps(message))
  tab.scroll_by(css("html"), 0.0, 2000.0)
  wait(1s)
  expect tab.bounding_box(css(".refusal")) == tab.bounding_box(css(".reason"))
}

test "a letter takes a tap through a refusal that had to cover it" {
  set_time_limit(180s)
  tab = open_touch_screen(march_hotel, 667, 360)
  tab.scroll_by(css("html"), 0.0, 160.0)
  tab.tap("Melt R, letter 4 of HEARTHS")
  (message, letter) =
    (tab.bounding_box(css(".refusal")), tab.bounding_box("Melt P, letter 2 of SPARKS"))
  covered = BoundingBox { ..letter, height: 2.0 }
  expect message.overlaps(covered)
  tap_where(tab, covered)
  expect tab.texts(css(".refusal")) == ["SARKS isn’t a word that the hotel knows."]
}

test "a refusal keeps clear of a toast, and of the notice that nothing could be saved" {
  set_time_limit(180s)
  cover = each(".toast", "#notices")
  tab = open_touch_screen(
    "{march_hotel}{if cover == ".toast" { "&challenge=aa" } else { "" }}",
    375,
    700,
  )
  tab.set_storage_full(cover == "#notices")
  tab.tap("Melt K, letter 5 of SPARKS")
  tab.tap("Melt R, letter 4 of HEARTHS")
  (message, over) = (tab.bounding_box(css(".refusal")), tab.bounding_box(css(cover)))
  expect over.overlaps(tab.bounding_box(css(".reason")))
  expect is_inside(message, 375, 700) and not over.overlaps(message)
}

test "a key's refusal is in sight, even if the page was scrolled past the desk" {
  set_time_limit(180s)
  tab = open_touch_screen("/?sentence=many+sparkling+planets+startled+your+friends", 320, 360)
  tab.focus("Melt N, letter 3 of MANY")
  tab.scroll_by(css("html"), 0.0, 2000.0)
  tab.press("enter")
  wait(1s)
  expect is_inside(tab.bounding_box(css(".refusal")), 320, 360)
}

test "a refusal rises and goes back as the window changes, until a hint takes its place" {
  set_time_limit(180s)
  tab = open_touch_screen(march_hotel, 844, 390)
  tab.tap("Melt P, letter 2 of SPARKS")
  for height in [390, 900, 390] {
    tab.resize(844, height)
    wait(1s)
    message = tab.bounding_box(css(".refusal"))
    expect is_inside(message, 844, height)
    expect message.overlaps(tab.bounding_box(css(".door"))) == (height == 390)
    expect (message == tab.bounding_box(css(".reason"))) == (height == 900)
  }

  tab.press("h")
  expect tab.count(css(".refusal")) == 0
  expect tab.texts(css(".note"))
    == ["Try K, letter 5 of SPARKS. The concierge sees a way to day 16."]
}
