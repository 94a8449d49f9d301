import test_tabs { BoundingBox, BrowserTab, css }
import ../player { open_touch_screen, tap_where }
import ../record { figures }

with test_tabs

const march_hotel = "/?date=2027-03-01"

fn ice(tab: BrowserTab) -> List<BoundingBox> { tab.bounding_boxes(css(".pieces button")) }

fn is_inside(box: BoundingBox, width: Int, height: Int) -> Bool {
  0.0 <= box.x <= F64(width) - box.width and 0.0 <= box.y <= F64(height) - box.height
}

test "on a short screen, each kind of refusal is in sight, and no letter moves" {
  set_time_limit(180s)
  (width, height) = each((844, 390), (375, 553), (667, 375))
  tab = open_touch_screen(march_hotel, width, height)
  for (piece, reason) in [
    ("P, letter 2 of SPARKS", "SARKS isn’t a word that the hotel knows."),
    (
      "R, letter 4 of HEARTHS",
      "HEARTHS is in the shade. The sun is on the left, so only the first half can melt.",
    ),
    ("the word ARE", "The grammar fails at STREAMING: SPARKS needs a verb after it."),
  ] {
    tab.focus("Melt {piece}")  // This scrolls to it.
    before = ice(tab)
    tap_where(tab, tab.bounding_box("Melt {piece}"))
    expect tab.texts(css(".refusal")) == [reason]
    expect is_inside(tab.bounding_box(css(".refusal")), width, height)
    expect ice(tab) == before
  }

  tab.focus("Melt K, letter 5 of SPARKS")
  tap_where(tab, tab.bounding_box("Melt K, letter 5 of SPARKS"))
  expect figures(tab) == ["Day 2", "Record 16"] and tab.count(css(".refusal")) == 0
}
