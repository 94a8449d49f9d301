// Challenges, from the sender's closing day to the friend's.
import test_tabs { BrowserTab, css }
import ./copier { Copier }
import ./hotels
import ./player { close_early, open_page, play }

with test_tabs

const site = "https://page.test"
const strangers = "/?sentence=the%20stranger%20splays%20the%20strings"

// README.md's five days at The Stranger's Rest. People keep links, so this one must always open.
const five_days = "{strangers}&challenge=cbccdada65c095f9"

// Returns the link as an address on this site.
fn copy_link(sender: BrowserTab) -> Text {
  sender.click("Challenge a friend")
  link = sender.copied() else panic("the link is copied")
  expect link.starts_with(site + sender.address())
  expect link.size <= site.size + sender.address().size + 120
  link.trim_prefix(site)
}

test "closing day copies a link by keyboard, and says that it did" {
  tab = open_page()
  expect not tab.is_visible("Challenge a friend")
  close_early(tab)
  tab.press_in("Challenge a friend", "enter")
  expect tab.copied() == site + five_days and tab.address() == strangers
  expect tab.is_visible("The link is copied, with your best of 5 days.")
}

type LockedClipboard {}

LockedClipboard is Copier {
  fn write(self, _text: Str) -> Copier.write { :refused }
}

test "closing day says when the browser wouldn't copy the link" with Copier = LockedClipboard {} {
  tab = open_page()
  close_early(tab)
  tab.click("Challenge a friend")
  expect tab.is_visible("This browser wouldn’t copy the link.")
  expect not tab.has_text(css("body"), "The link is copied")
}

test "a frozen tab sends the best that another tab has set since" {
  set_time_limit(120s)
  (tab, elsewhere) = (open_page(), open_page(browser: "elsewhere"))
  close_early(tab)
  play(elsewhere, hotels.all()[0].found)
  elsewhere.click("Start over")
  tab.store(:local, "ledger", elsewhere.stored(:local, "ledger"), is_heard: false)
  expect copy_link(tab) != five_days
  expect tab.is_visible("The link is copied, with your best of 12 days.")
}
