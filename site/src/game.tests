import test_tabs
import ./player { click_piece, close_early, open_page, over_the_door }
import ./season { allowed_melts }
import ./sentence { written }

with test_tabs

test "Undo in an older tab takes back one day, and not all that another tab has played" {
  set_time_limit(120s)
  older = open_page()
  older.click("Melt S, letter 1 of SPLAYS")
  newer = open_page()
  newer.click("Start over")
  close_early(newer)
  older.click("Undo")
  newer.reload()
  expect over_the_door(newer) == "THE STRANGER PAYS STRINGS"
}

type Turn = melt(pick: u8) | undo

test "two tabs at one hotel play one season, however they take turns" (turns: [(Bool, Turn); 4]) {
  set_time_limit(120s)
  tabs = [open_page(address: "/?sentence=she+splays"), open_page(address: "/?sentence=she+splays")]
  var expected = (hotels.for_sentence("she splays") else panic("it reads properly")).opening()
  for (is_second, turn) in turns {
    tab = tabs[if is_second { 1 } else { 0 }]
    choices = allowed_melts(expected.sentence(), expected.weather())
    match turn {
      :melt(pick) if not choices.is_empty() => {
        choice = choices[pick % choices.size]
        click_piece(tab, expected.sentence(), choice)
        expected = expected.after([choice])
      }
      :undo if expected.day() > 1 => {
        tab.click("Undo")
        expected = expected.back_to(expected.day() - 1)
      }
      else => continue
    }

    for either in tabs { expect over_the_door(either) == written(expected.sentence()) }
  }
}
