import test_tabs { BoundingBox, BrowserTab, css, wait }
import ../player { open_page }

with test_tabs

// The panel is a deep blue with hardly any red in it, so even a faint ray shows. The letters'
// strokes keep clear of the top and the left side of their buttons, which is where this looks.
fn has_ray(tab: BrowserTab, canvas: BoundingBox, letter: BoundingBox) -> Bool {
  [(0.04, 0.3), (0.04, 0.7), (0.3, 0.04), (0.8, 0.04)].any(((across, down)) => {
    x = letter.x - canvas.x + across * letter.width
    y = letter.y - canvas.y + down * letter.height
    tab.color_at(css("canvas"), x, y).r > 42
  })
}

fn sunlit_words(tab: BrowserTab, words: [Text]) -> List<Text> {
  canvas = tab.bounding_box(css("canvas"))
  words.filter(word => {
    letters = tab.bounding_boxes(css(".pieces [aria-label$=' of {word}']"))
    letters.any(letter => has_ray(tab, canvas, letter))
  })
}

test "on a phone, the rays fall on the words that can melt, and not on the row above them" {
  set_time_limit(120s)
  tab = open_page(address: "/?sentence=four+cold+beasts+feast+there")
  tab.resize(390, 800)
  tab.click("Melt C, letter 1 of COLD")
  wait(3s)
  expect sunlit_words(tab, ["FOUR", "OLD", "BEASTS", "FEAST", "THERE"])
    == ["BEASTS", "FEAST", "THERE"]
}
