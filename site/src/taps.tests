// A tap that's aimed at something else never takes help.
import test_tabs { BrowserTab, css, wait }
import ./friend { short_way }
import ./player { open_touch_screen, tap_where }
import ./record { melt_all }

with test_tabs

const march_hotel = "/?date=2027-03-01"

const sixteen_days: List<Text> = [
  "K, letter 5 of SPARKS",
  "R, letter 4 of SPARS",
  "R, letter 3 of STREAMING",
  "S, letter 1 of STEAMING",
  "R, letter 4 of HEARTHS",
  "S, letter 6 of HEATHS",
  "H, letter 5 of HEATH",
  "S, letter 1 of SPAS",
  "the word TEAMING",
  "the word FROM",
  "the word THE (word 4)",
  "the word ARE",
  "H, letter 1 of HEAT",
  "the word THE",
  "the word PAS",
]

fn stamp_after(tab: BrowserTab, melts: [Text]) -> Text {
  tab.tap("Start over")
  melt_all(tab, melts)
  tab.texts(css(".award b")).join("")
}

test "a second tap where Undo was takes no hint, so the stamp can turn gold" {
  set_time_limit(180s)
  (width, height, pause) =
    each((390, 844, 700ms), (390, 844, 3s), (412, 915, 700ms), (390, 664, 700ms))
  tab = open_touch_screen(march_hotel, width, height)
  melt_all(tab, short_way)
  tab.focus("Undo")  // This scrolls to it.
  undo = tab.bounding_box("Undo")
  tap_where(tab, undo)
  wait(pause)
  tap_where(tab, undo)
  expect not tab.has_text(css(".note"), "The concierge")
  expect stamp_after(tab, sixteen_days) == "Gold stamp."
}

test "a tap on Hint itself, just after Undo, is help" {
  set_time_limit(180s)
  tab = open_touch_screen(march_hotel, 390, 844)
  melt_all(tab, short_way)
  tab.tap("Undo")
  wait(700ms)
  tab.tap("Hint")
  expect tab.has_text(css(".note"), "Try P, letter 1 of PARKS.")
  expect stamp_after(tab, sixteen_days) == "Plain stamp."
}
