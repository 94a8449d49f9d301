// Tabs that play at the same time, and one that was frozen meanwhile.
import random
import test_tabs
import ./hotels
import ./player { click_piece, close_early, open_page, over_the_door, scores, visit }
import ./season { allowed_melts }
import ./sentence { written }

with test_tabs

test "Undo in an older tab takes back one day, and not all that another tab has played" {
  set_time_limit(120s)
  older = open_page()
  older.click("Melt S, letter 1 of SPLAYS")
  newer = open_page()
  newer.click("Start over")
  close_early(newer)
  older.click("Undo")
  newer.reload()
  expect over_the_door(newer) == "THE STRANGER PAYS STRINGS"
}

test "two tabs at one hotel play one season, however they take turns" {
  set_time_limit(120s)
  var dice = random.new(each(1, 2, 3))
  tabs = [open_page(), open_page()]
  var expected = hotels.all()[0].opening()
  for _ in 0..10 {
    tab = tabs[dice.below(2)]
    choices = allowed_melts(expected.sentence(), expected.weather())
    if choices.is_empty() or expected.day() > 1 and dice.below(3) == 0 {
      tab.click("Undo")
      expected = expected.back_to(expected.day() - 1)
    } else {
      choice = choices[dice.below(choices.size)]
      click_piece(tab, expected.sentence(), choice)
      expected = expected.after([choice])
    }

    for either in tabs { expect over_the_door(either) == written(expected.sentence()) }
  }
}

test "a tab that was frozen catches up at its first move, and erases nothing" {
  set_time_limit(120s)
  (tab, elsewhere) = (open_page(), open_page(browser: "elsewhere"))
  tab.click("Melt S, letter 1 of SPLAYS")
  close_early(elsewhere)
  tab.store(:local, "ledger", elsewhere.stored(:local, "ledger"), is_heard: false)
  match each("Melt P, letter 1 of PLAYS", "Undo", "Hotels") {
    "Hotels" => visit(tab, "The Stranger’s Rest")
    button => tab.click(button)
  }

  expect over_the_door(tab) == "THE STRANGER PAYS"
  tab.reload()
  expect over_the_door(tab) == "THE STRANGER PAYS"
}

test "two tabs that play at once keep each other's bests" {
  set_time_limit(120s)
  (first, second) = (open_page(), open_page())
  visit(second, "Plover Lodge")
  first.click("Melt S, letter 1 of SPLAYS")
  second.click("Melt G, letter 1 of GOLD")
  first.click("Melt L, letter 2 of PLAYS")
  expect scores(second)[..2] == ["3 of 12 days", "2 of 14 days"]
}

test "a second tab at the same hotel doesn't shorten the best" {
  set_time_limit(120s)
  (first, second) = (open_page(), open_page())
  close_early(first)
  second.click("Start over")
  second.click("Melt P, letter 2 of SPLAYS")
  first.reload()
  expect over_the_door(first) == "THE STRANGER SLAYS THE STRINGS"
  expect scores(first)[0] == "5 of 12 days"
}
