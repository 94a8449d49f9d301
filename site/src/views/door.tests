import test_tabs { BrowserTab, TestColor, css, wait }
import ../player { close_early, open_page, visit }

with test_tabs

// Reads the canvas at a place on the wide stage.
fn color_on_stage(tab: BrowserTab, x: F64, y: F64) -> TestColor {
  scale = tab.bounding_box(css("canvas")).width / layout.wide.width
  tab.color_at(css("canvas"), x * scale, y * scale)
}

fn is_golden(color: TestColor) -> Bool { color.r > 230 and color.r > color.b + 50 }

fn suns(tab: BrowserTab) -> (Bool, Bool) {
  wait(2s)
  (is_golden(color_on_stage(tab, 156.0, 62.0)), is_golden(color_on_stage(tab, 1044.0, 62.0)))
}

test "the sun is drawn on the side that it melts" {
  tab = open_page()
  expect suns(tab) == (false, false)
  tab.click("Melt S, letter 1 of SPLAYS")
  tab.click("Melt L, letter 2 of PLAYS")
  expect suns(tab) == (false, true)
  visit(tab, "Plover Lodge")
  expect suns(tab) == (true, false)
}

// The middle of a T is on its stem.
fn color_now_under(tab: BrowserTab, button: Str) -> TestColor {
  (area, canvas) = (tab.bounding_box(button), tab.bounding_box(css("canvas")))
  tab.color_at(
    css("canvas"),
    area.x - canvas.x + area.width / 2.0,
    area.y - canvas.y + area.height * 0.7,
  )
}

fn color_under(tab: BrowserTab, button: Str) -> TestColor {
  wait(2s)
  color_now_under(tab, button)
}

test "a letter is drawn under its button, and shows the pointer, a refusal and the shade" {
  tab = open_page()
  (left, right) = ("Melt T, letter 2 of STRANGER", "Melt T, letter 2 of STRINGS")
  expect color_under(tab, left).g > 220 and not is_golden(color_under(tab, left))
  tab.hover(left)
  expect is_golden(color_under(tab, left))
  tab.click("Melt E, letter 7 of STRANGER")
  expect color_under(tab, left).r > color_under(tab, left).g + 50

  tab.click("Melt S, letter 1 of SPLAYS")
  tab.click("Melt L, letter 2 of PLAYS")
  expect color_under(tab, left).g < 170 and color_under(tab, right).g > 220
}

test "a letter that's brought back glows only if it's hinted at" {
  tab = open_page(address: "/?sentence=sting")  // Only its T can melt.
  letter = "Melt T, letter 2 of STING"
  tab.click(letter)
  tab.click("Undo")
  expect not is_golden(color_under(tab, letter))
  tab.click("Hint")
  expect is_golden(color_under(tab, letter))
}

test "night falls when the hotel closes, and lifts when it opens again" {
  tab = open_page()
  close_early(tab)
  wait(3s)
  expect color_on_stage(tab, 300.0, 4.0).b < 100
  tab.click("Start over")
  wait(2s)
  expect color_on_stage(tab, 300.0, 4.0).b > 180
}

// A row of points through the northern lights, and one through the letters.
fn samples(tab: BrowserTab) -> List<TestColor> {
  [110.0, 340.0].flat_map(
    y => List.filled_by(12, i => color_on_stage(tab, 100.0 + 45.0 * F64(i), y))
  )
}

test "the scenery holds still only for someone who wants less motion" {
  is_reduced = each(false, true)
  tab = open_page(address: "/?sentence=sting")
  tab.set_reduced_motion(is_reduced)
  tab.click("Melt T, letter 2 of STING")
  tab.click("Melt G, letter 4 of SING")

  // By now night has fallen, so whatever still moves is scenery.
  wait(6s)
  earlier = samples(tab)
  wait(2s)
  expect (samples(tab) == earlier) == is_reduced
}

test "a change is over at once only for someone who wants less motion" {
  is_reduced = each(false, true)
  tab = open_page()
  tab.set_reduced_motion(is_reduced)
  tab.click("Melt S, letter 1 of SPLAYS")
  wait(2s)
  tab.set_frame_rate(30)
  wait(500ms)
  tab.click("Melt L, letter 2 of PLAYS")
  wait(100ms)

  // The sun has risen, and the letters have closed up and gone into the shade.
  letter = "Melt T, letter 2 of STRANGER"
  at_once = color_now_under(tab, letter)
  expect is_golden(color_on_stage(tab, 1044.0, 62.0)) == is_reduced
  tab.set_frame_rate(2)
  expect (at_once == color_under(tab, letter)) == is_reduced
}
