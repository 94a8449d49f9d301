// What the browser keeps from one visit to the next, and play when it can't.
import test_tabs { css }
import ./player {
  award, close_early, figures, london, melt_all, open_book, open_page, over_the_door, scores, visit,
}
import ./samples { march_hotel, march_short_way }

with test_tabs

test "each hotel is found as it was left, even after a reload" {
  tab = open_page()
  tab.click("Melt S, letter 1 of SPLAYS")
  visit(tab, "Plover Lodge")
  tab.click("Melt G, letter 1 of GOLD")
  tab.reload()
  expect over_the_door(tab) == "THESE OLD PLOVERS NEVER SWING THERE"
  expect figures(tab) == ["Day 2", "Record 14"]
  visit(tab, "The Stranger’s Rest")
  expect over_the_door(tab) == "THE STRANGER PLAYS THE STRINGS"
}

test "starting over keeps the player's best" {
  tab = open_page()
  close_early(tab)
  tab.click("Start over")
  expect scores(tab)[..2] == ["5 of 12 days", "Record: 14 days"]
}

test "Undo and Start over last through a reload" {
  tab = open_page()
  close_early(tab)
  tab.click("Undo")
  tab.reload()
  expect over_the_door(tab) == "THE STRANGER PAYS STRINGS"
  tab.click("Start over")
  tab.reload()
  expect over_the_door(tab) == "THE STRANGER SPLAYS THE STRINGS"
}

test "a new tab opens at the last hotel that was visited, even if nothing melted there" {
  visit(open_page(), "The Bestiary")
  expect over_the_door(open_page()) == "FOUR COLD BEASTS FEAST THERE"
}

test "a ledger that's edited by hand counts only up to its first forbidden melt" {
  // The fourth melt names a word that isn't there, and the fifth would be allowed without it.
  melts = `[{"letter":[2,0]},{"letter":[2,1]},{"word":3},{"word":99},{"word":3}]`
  entry = `{"current":[{"letter":[2,1]},{"word":1}],"best":` + melts + `}`
  tab = open_page()
  tab.store(:local, "ledger", `{"entries":{"THE STRANGER SPLAYS THE STRINGS":` + entry + `}}`)
  tab.reload()
  expect over_the_door(tab) == "THE STRANGER SLAYS THE STRINGS"
  expect scores(tab)[..2] == ["4 of 12 days", "Record: 14 days"]
}

test "the game goes on when the ledger can't be read or written" {
  tab = open_page()
  tab.store(:local, "ledger", "slush")
  tab.reload()
  tab.set_storage_full(true)
  tab.click("Melt S, letter 1 of SPLAYS")
  expect over_the_door(tab) == "THE STRANGER PLAYS THE STRINGS"
}

test "days that couldn't be saved aren't taken back by catching up" {
  tab = open_page()
  tab.click("Melt S, letter 1 of SPLAYS")
  tab.set_storage_full(true)
  tab.click("Melt L, letter 2 of PLAYS")
  tab.click("Melt R, letter 3 of STRINGS")
  visit(tab, "Plover Lodge")
  visit(tab, "The Stranger’s Rest")
  expect over_the_door(tab) == "THE STRANGER PAYS THE STINGS"
}

test "a best that an earlier release saved comes back whole" {
  melts = `[{"letter":[2,3]},{"letter":[2,1]},{"word":1},{"letter":[2,1]},{"letter":[0,1]}]`
  entry = `{"current":` + melts + `,"best":` + melts + `}`
  tab = open_page()
  tab.store(:local, "ledger", `{"entries":{"FOUR COLD BEASTS FEAST THERE":` + entry + `}}`)
  expect scores(tab)[2] == "6 of 15 days"
  visit(tab, "The Bestiary")
  expect over_the_door(tab) == "FUR BATS FAST THERE"
}

test "each save is written just as earlier releases wrote it" {
  set_time_limit(120s)
  tab = open_page(address: "{march_hotel}&challenge=aaca725268c5", zone: london)
  for step in ["Hint", "Melt K, letter 5 of SPARKS", "Undo", "Mute"] { tab.click(step) }
  expect tab.stored_keys(:local).sorted() == ["challenges", "guest_book", "ledger", "muted"]
  expect tab.stored(:local, "ledger")
    == `{"last_visited":"2027-03-01","entries":{"2027-03-01":{"current":[],"best":[{"letter":[1,4]}]}}}`
  expect tab.stored(:local, "guest_book") == `{"pages":{"2027-03-01":{"had_help":true}}}`
  expect tab.stored(:local, "challenges") == `{"longest":{"2027-03-01":[{"word":0},{"word":2}]}}`
  expect tab.stored(:local, "muted") == "true"
}

test "with the storage full, the page says so, and a season and its stamp last until a reload" {
  set_time_limit(180s)
  tab = open_page(zone: london)
  tab.set_storage_full(true)
  tab.visit(march_hotel)
  melt_all(tab, march_short_way)
  expect tab.has_text(css("#notices"), "Your changes couldn't be saved on this device.")
  expect award(tab) == ["Plain stamp.", "Streak 1"]
  tab.reload()
  expect figures(tab) == ["Day 1", "Record 16"]
  open_book(tab)
  expect tab.texts(css(".guest-book .streak")) == ["Streak 0"]
}
