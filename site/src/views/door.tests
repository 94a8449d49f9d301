import test_tabs { BrowserTab, TestColor, css, wait }
import ../player { open_page }

with test_tabs

// Reads the canvas at a place on the wide stage.
fn color_on_stage(tab: BrowserTab, x: F64, y: F64) -> TestColor {
  scale = tab.bounding_box(css("canvas")).width / layout.wide.width
  tab.color_at(css("canvas"), x * scale, y * scale)
}

fn is_golden(color: TestColor) -> Bool { color.r > 230 and color.r > color.b + 50 }

fn suns(tab: BrowserTab) -> (Bool, Bool) {
  wait(2s)
  (is_golden(color_on_stage(tab, 156.0, 62.0)), is_golden(color_on_stage(tab, 1044.0, 62.0)))
}

test "the sun is drawn on the side that it melts" {
  tab = open_page()
  expect suns(tab) == (false, false)
  tab.click("Melt S, letter 1 of SPLAYS")
  tab.click("Melt L, letter 2 of PLAYS")
  expect suns(tab) == (false, true)
}
