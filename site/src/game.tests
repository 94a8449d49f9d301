import test_tabs { css }
import ./player { close_early, open_page, over_the_door }

with test_tabs

test "Undo in an older tab takes back one day, and not all that another tab has played" {
  set_time_limit(120s)
  older = open_page()
  older.click("Melt S, letter 1 of SPLAYS")
  newer = open_page()
  newer.click("Start over")
  close_early(newer)
  older.click("Undo")
  newer.reload()
  expect over_the_door(newer) == "THE STRANGER PAYS STRINGS"
}
