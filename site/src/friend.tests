// Challenges, from the sender's closing day to the friend's.
import test_tabs { BrowserTab, css }
import ./copier { Copier }
import ./hotels
import ./player { close_early, open_page, open_page_in, over_the_door, play, visit }

with test_tabs

const strangers = "/?sentence=the%20stranger%20splays%20the%20strings"

// README.md's five days at The Stranger's Rest. People keep links, so this one must always open.
const five_days = "{strangers}&challenge=cbccdada65c095f9"

// Returns the link without its origin, since each of a test's browsers has a different one.
fn copy_link(sender: BrowserTab) -> Text {
  sender.click("Challenge a friend")
  copied = sender.copied() else panic("the link is copied")
  link = copied.cut_text("page.test").1 else panic("it's a whole link")
  expect link.starts_with(sender.address()) and link.size <= sender.address().size + 120
  link
}

fn rival(tab: BrowserTab) -> Text { tab.texts(css(".rival")).join("") }

fn figures(tab: BrowserTab) -> List<Text> { tab.texts(css(".today, .record")) }

test "closing day copies a link by keyboard, and says that it did" {
  tab = open_page()
  expect not tab.is_visible("Challenge a friend")
  close_early(tab)
  tab.press_in("Challenge a friend", "enter")
  expect tab.copied() == "https://page.test{five_days}" and tab.address() == strangers
  expect tab.is_visible("The link is copied, with your best of 5 days.")
}

type LockedClipboard {}

LockedClipboard is Copier {
  fn write(self, _text: Str) -> Copier.write { :refused }
}

test "closing day says when the browser wouldn't copy the link" with Copier = LockedClipboard {} {
  tab = open_page()
  close_early(tab)
  tab.click("Challenge a friend")
  expect tab.is_visible("This browser wouldn’t copy the link.")
  expect not tab.has_text(css("body"), "The link is copied")
}

test "a frozen tab sends the best that another tab has set since" {
  set_time_limit(120s)
  (tab, elsewhere) = (open_page(), open_page(browser: "elsewhere"))
  close_early(tab)
  play(elsewhere, hotels.all()[0].found)
  elsewhere.click("Start over")
  tab.store(:local, "ledger", elsewhere.stored(:local, "ledger"), is_heard: false)
  expect copy_link(tab) != five_days
  expect tab.is_visible("The link is copied, with your best of 12 days.")
}

test "case 1: a link brings the score to its own hotel, where it stays" {
  set_time_limit(180s)
  sender = open_page(browser: "sender")
  close_early(sender)
  tab = open_page_in("Europe/London", address: copy_link(sender))
  expect tab.address() == strangers and figures(tab) == ["Day 1", "Record 12"]
  expect tab.is_visible("Your friend lasted 5 days.")
  expect tab.stored_keys(:local) == ["challenges"]

  tab.click("Hotels")
  expect tab.texts(css(".score"))[0] == "Record: 12 days" and not tab.is_visible("Best poem")
  tab.click(css(".brochure b", text: "Plover Lodge"))
  expect rival(tab) == ""
  visit(tab, "The Stranger’s Rest")
  expect rival(tab) == "Your friend lasted 5 days."
  tab.reload()
  for step in ["Hint", "Melt the word STRANGER", "Melt S, letter 1 of SPLAYS", "Start over"] {
    tab.click(step)
    expect rival(tab) == "Your friend lasted 5 days."
  }
}

test "case 2: closing day says that the friend tied, and then that they won" {
  set_time_limit(180s)
  tab = open_page(address: five_days)
  close_early(tab)
  expect rival(tab) == "Your friend lasted 5 days. You tied with your friend."
  tab.click("Start over")
  play(tab, hotels.all()[0].found)
  expect tab.has_text(css(".note"), "That equals the record!")
  expect rival(tab) == "Your friend lasted 5 days. You beat your friend by 7 days!"
}

test "case 3: a link has the sender's best, and a shorter one doesn't replace it" {
  set_time_limit(180s)
  sender = open_page(browser: "sender")
  play(sender, hotels.all()[0].found)
  sender.click("Start over")
  close_early(sender)
  tab = open_page(address: copy_link(sender))
  expect rival(tab) == "Your friend lasted 12 days."
  tab.visit(five_days)
  expect rival(tab) == "Your friend lasted 12 days."
  close_early(tab)
  expect rival(tab) == "Your friend lasted 12 days. You fell short by 7 days."

  // What's sent on is the player's own best, and not the friend's.
  expect copy_link(tab) == five_days
}

test "a link that opens no hotel leaves no challenge, even at the hotel that opens instead" {
  set_time_limit(120s)
  tab = open_page()
  for query in ["sentence=zz", "sentence=", "date=soon&{strangers.trim_prefix("/?")}"] {
    tab.visit("/?{query}&{five_days.cut('&').1 else ""}")
    expect tab.address() == strangers and rival(tab) == ""
    expect tab.count(css(".bad-link")) == if query == "sentence=" { 0 } else { 1 }
    expect tab.stored_keys(:local).is_empty()
  }
}

test "a link that's cut short or moved opens its hotel, and says that there's no challenge" {
  set_time_limit(120s)
  (link, sentence) = each(
    (five_days[..five_days.size - 2], "THE STRANGER SPLAYS THE STRINGS"),
    (five_days.replace("stranger", "ranger"), "THE RANGER SPLAYS THE STRINGS"),
  )
  tab = open_page(address: link)
  expect over_the_door(tab) == sentence and rival(tab) == ""
  expect tab.is_visible("That link’s challenge can’t be read. Ask for it again.")
}

test "a challenge fits a phone, and leaves the calendar in sight on a desktop" {
  set_time_limit(120s)
  tab = open_page(address: five_days)
  tab.resize(1280, 800)
  calendar = tab.bounding_box(css(".calendar"))
  expect calendar.y + calendar.height <= 800.0
  close_early(tab)
  for width in [320, 390, 761] {
    tab.resize(width, 700)
    expect not tab.overflows_horizontally(css("html"))
    expect not tab.overflows_horizontally(css(".desk"))
  }
}
