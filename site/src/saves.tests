// What the browser keeps from one visit to the next, and play when it can't.
import test_tabs
import ./player { close_early, figures, open_page, over_the_door, scores, visit }

with test_tabs

test "each hotel is found as it was left, even after a reload" {
  tab = open_page()
  tab.click("Melt S, letter 1 of SPLAYS")
  visit(tab, "Plover Lodge")
  tab.click("Melt G, letter 1 of GOLD")
  tab.reload()
  expect over_the_door(tab) == "THESE OLD PLOVERS NEVER SWING THERE"
  expect figures(tab) == ["Day 2", "Record 14"]
  visit(tab, "The Stranger’s Rest")
  expect over_the_door(tab) == "THE STRANGER PLAYS THE STRINGS"
}

test "starting over keeps the player's best" {
  tab = open_page()
  close_early(tab)
  tab.click("Start over")
  expect scores(tab)[..2] == ["5 of 12 days", "Record: 14 days"]
}

test "Undo and Start over last through a reload" {
  tab = open_page()
  close_early(tab)
  tab.click("Undo")
  tab.reload()
  expect over_the_door(tab) == "THE STRANGER PAYS STRINGS"
  tab.click("Start over")
  tab.reload()
  expect over_the_door(tab) == "THE STRANGER SPLAYS THE STRINGS"
}

test "a new tab opens at the last hotel that was visited, even if nothing melted there" {
  visit(open_page(), "The Bestiary")
  expect over_the_door(open_page()) == "FOUR COLD BEASTS FEAST THERE"
}

test "a ledger that's edited by hand counts only up to its first forbidden melt" {
  // The fourth melt names a word that isn't there, and the fifth would be allowed without it.
  melts = `[{"letter":[2,0]},{"letter":[2,1]},{"word":3},{"word":99},{"word":3}]`
  entry = `{"current":[{"letter":[2,1]},{"word":1}],"best":` + melts + `}`
  tab = open_page()
  tab.store(:local, "ledger", `{"entries":{"THE STRANGER SPLAYS THE STRINGS":` + entry + `}}`)
  tab.reload()
  expect over_the_door(tab) == "THE STRANGER SLAYS THE STRINGS"
  expect scores(tab)[..2] == ["4 of 12 days", "Record: 14 days"]
}

test "the game goes on when the ledger can't be read or written" {
  tab = open_page()
  tab.store(:local, "ledger", "slush")
  tab.reload()
  tab.set_storage_full(true)
  tab.click("Melt S, letter 1 of SPLAYS")
  expect over_the_door(tab) == "THE STRANGER PLAYS THE STRINGS"
}

test "days that couldn't be saved aren't taken back by catching up" {
  tab = open_page()
  tab.click("Melt S, letter 1 of SPLAYS")
  tab.set_storage_full(true)
  tab.click("Melt L, letter 2 of PLAYS")
  tab.click("Melt R, letter 3 of STRINGS")
  visit(tab, "Plover Lodge")
  visit(tab, "The Stranger’s Rest")
  expect over_the_door(tab) == "THE STRANGER PAYS THE STINGS"
}

test "a best that an earlier release saved comes back whole" {
  melts = `[{"letter":[2,3]},{"letter":[2,1]},{"word":1},{"letter":[2,1]},{"letter":[0,1]}]`
  entry = `{"current":` + melts + `,"best":` + melts + `}`
  tab = open_page()
  tab.store(:local, "ledger", `{"entries":{"FOUR COLD BEASTS FEAST THERE":` + entry + `}}`)
  expect scores(tab)[2] == "6 of 15 days"
  visit(tab, "The Bestiary")
  expect over_the_door(tab) == "FUR BATS FAST THERE"
}
