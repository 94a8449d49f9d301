import json
import test_tabs { BoundingBox, BrowserTab, css, wait }
import ../hotels
import ../ledger { Ledger }
import ../player { click_piece, open_page }
import ../samples { hotel_under }
import ../weather { Weather }

with test_tabs

// The panel is a deep blue with hardly any red in it, so even a faint ray shows. The letters'
// strokes keep clear of the top and the left side of their buttons, which is where this looks.
fn has_ray(tab: BrowserTab, canvas: BoundingBox, letter: BoundingBox) -> Bool {
  [(0.0, 0.3), (0.0, 0.7), (0.3, 0.04), (0.8, 0.04)].any(((across, down)) => {
    x = letter.x - canvas.x + across * letter.width
    y = letter.y - canvas.y + down * letter.height
    tab.color_at(css("canvas"), x, y).r > 42
  })
}

fn sunlit_words(tab: BrowserTab, words: [Text]) -> List<Text> {
  canvas = tab.bounding_box(css("canvas"))
  words.filter(word => {
    letters = tab.bounding_boxes(css(".pieces [aria-label$=' of {word}']"))
    letters.any(letter => has_ray(tab, canvas, letter))
  })
}

test "on a phone, the rays fall on the words that can melt, and not on the row above them" {
  set_time_limit(120s)
  tab = open_page(address: "/?sentence=four+cold+beasts+feast+there")
  tab.resize(390, 800)
  tab.click("Melt C, letter 1 of COLD")
  wait(3s)
  expect sunlit_words(tab, ["FOUR", "OLD", "BEASTS", "FEAST", "THERE"])
    == ["BEASTS", "FEAST", "THERE"]
}

fn has_any_ray(tab: BrowserTab, letters: [BoundingBox]) -> Bool {
  canvas = tab.bounding_box(css("canvas"))
  letters.any(letter => has_ray(tab, canvas, letter))
}

fn letters(tab: BrowserTab, which: Str) -> List<BoundingBox> {
  tab.bounding_boxes(css(".pieces [aria-label*=', letter']{which}"))
}

test "under either sun and however the words wrap, rays fall on lit words and on no shaded one" {
  set_time_limit(240s)
  tab = open_page()
  tab.set_reduced_motion(true)
  tab.resize(each(390, 1280), 900)
  for text in [
    "these gold plovers never swing there",
    "the waiters strained brandy near the hearths",
    "many sparkling planets startled your friends",
    "she swings the gold crowns",
    "{"o ".repeat(42)}go",  // This takes two rows even on the wide stage.
  ] {
    hotel = hotel_under(text)
    season = hotel.search_season
    for sun in [Weather.left_sun, :right_sun] {
      var ledger = Ledger {}
      day = 1 + (season.forecast.days.find(sun) else panic("it shines"))
      ledger.note(hotel.venue(), season.back_to(day))
      tab.store(:local, "ledger", json.encode(ledger))
      tab.visit("/")
      wait(1s)
      shaded = letters(tab, ".shaded")
      expect shaded.size > 0 and not has_any_ray(tab, shaded)
      expect has_any_ray(tab, letters(tab, ":not(.shaded)"))
    }
  }
}

test "yesterday's rays leave a word as soon as it's in the shade" {
  set_time_limit(120s)
  season = hotels.all()[6].search_season  // Its sun goes from left to right on day 3.
  tab = open_page(address: "/?sentence=many+sparkling+planets+startled+your+friends")
  click_piece(tab, season.lines[0], season.melts[0])
  wait(3s)
  first_word = letters(tab, "")[..season.lines[1][0].size]
  expect has_any_ray(tab, first_word)

  tab.set_frame_rate(30)
  wait(500ms)
  click_piece(tab, season.lines[1], season.melts[1])
  wait(70ms)
  expect not has_any_ray(tab, first_word)
}

test "on a phone, the rays fade in from the edge of the shade" {
  set_time_limit(120s)
  tab = open_page(address: "/?sentence=four+cold+beasts+feast+there")
  tab.resize(390, 800)
  tab.click("Melt C, letter 1 of COLD")
  wait(3s)

  // This goes down past the end of BEASTS, from the shade of OLD into a ray.
  (canvas, lit) = (tab.bounding_box(css("canvas")), tab.bounding_box("Melt S, letter 6 of BEASTS"))
  (x, top) = (lit.x + lit.width + 14.0 - canvas.x, lit.y - 5.0 - canvas.y)
  reds = List.filled_by(40, i => tab.color_at(css("canvas"), x, top + F64(i)).r)
  expect reds[0] <= 42 and reds[39] > 80
  for i in 1..reds.size { expect (reds[i] - reds[i - 1]).abs() <= 15 }
}
