import test_tabs { BrowserTab, css }
import ../player {
  award, carve, click_piece, clock_at, close_early, finish, london, look_away, open_page, play,
}
import ../samples { first_of_march, hasty, march, march_hotel }
import ../sentence { written }

with test_tabs

fn says(tab: BrowserTab, text: Str) -> Bool { tab.has_text(css(".verdict"), text) }

test "a plain stamp turns gold on its date, and a later hint doesn't take that back" {
  set_time_limit(180s)
  tab = open_page(address: march_hotel, zone: london)
  play(tab, hasty(march(1)))
  expect award(tab) == ["Plain stamp.", "Streak 1"] and says(tab, "For gold, last as long")
  expect tab.count(css(".plain-stamp")) == 1
  tab.press("h")  // A closed hotel has no hint to give.
  tab.click("Start over")
  play(tab, march(1))
  expect award(tab) == ["Gold stamp.", "Streak 1"] and tab.count(css(".gold-stamp")) == 1

  tab.click("Start over")
  tab.click("Hint")
  tab.reload()
  finish(tab, first_of_march, hasty(march(1)))
  expect award(tab) == ["Gold stamp.", "Streak 1"]
}

test "any help at that hotel keeps its stamp plain, even after a reload" {
  set_time_limit(180s)
  tab = open_page(address: march_hotel)
  match each("button", "key", "reveal") {
    "button" => tab.click("Hint")
    "key" => tab.press("h")
    else => {
      finish(tab, first_of_march, hasty(march(1)))
      tab.press_in("Your poem", "right")
    }
  }

  tab.reload()
  finish(tab, first_of_march, march(1))
  expect award(tab) == ["Plain stamp.", "Streak 1"] and says(tab, "It can’t turn gold")
}

test "help in another tab counts, even if this one was frozen and never heard of it" {
  set_time_limit(120s)
  tab = open_page(address: march_hotel)
  is_frozen = each(false, true)
  other = open_page(address: march_hotel, browser: if is_frozen { "elsewhere" } else { "tab" })
  other.click("Hint")
  tab.store(:local, "guest_book", other.stored(:local, "guest_book"), is_heard: false)
  finish(tab, first_of_march, march(1))
  expect award(tab) == ["Plain stamp.", "Streak 1"]
  if not is_frozen { expect award(other) == award(tab) }
}

test "help at other hotels doesn't count, even under the same sentence" {
  set_time_limit(120s)
  tab = open_page(address: "/?date=2027-02-28")
  tab.click("Hint")
  carve(tab, written(march(1).lines[0]))
  tab.click("Hint")
  tab.click("Today’s hotel")
  finish(tab, first_of_march, march(1))
  expect award(tab) == ["Gold stamp.", "Streak 1"]
}

test "a season that closes after midnight earns no stamp"
    with Clock = clock_at("2027-03-01T23:58:00Z") {
  set_time_limit(120s)
  (tab, season) = (open_page(address: march_hotel), hasty(march(1)))
  play(tab, season.back_to(2))
  look_away(tab, 3m)
  for i in 1..season.melts.size { click_piece(tab, season.lines[i], season.melts[i]) }
  expect award(tab) == ["No stamp.", "Streak 0"] and says(tab, "its own date, which has passed")
}

test "tomorrow's hotel is stamped only if a melt closes it again tomorrow" {
  set_time_limit(120s)
  (tab, date) = (open_page(address: "/?date=2027-03-02"), first_of_march.with_day(2))
  finish(tab, date, march(2))
  expect award(tab) == ["No stamp.", "Streak 0"] and says(tab, "Close it again on 2 March 2027.")
  look_away(tab, 15h)
  expect award(tab) == ["No stamp.", "Streak 0"] and says(tab, "Close the hotel again today.")
  tab.reload()
  tab.click("Today’s hotel")
  expect award(tab) == ["No stamp.", "Streak 0"]
  finish(tab, date, march(2))
  expect award(tab) == ["Gold stamp.", "Streak 1"]
}

test "a plain stamp stays plain once its date has passed, and the streak then runs out" {
  set_time_limit(120s)
  tab = open_page(address: march_hotel)
  finish(tab, first_of_march, hasty(march(1)))
  look_away(tab, 15h)
  finish(tab, first_of_march, march(1))
  expect award(tab) == ["Plain stamp.", "Streak 1"] and says(tab, "on its own date.")
  look_away(tab, 24h)
  expect award(tab) == ["Plain stamp.", "Streak 0"]
}

test "other hotels have no stamp" {
  tab = open_page()
  close_early(tab)
  tab.click("Reveal the record")
  expect award(tab).is_empty() and tab.stored(:local, "guest_book") is none
}
