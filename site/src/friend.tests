// Challenges, from the sender's closing day to the friend's.
import test_tabs { BrowserTab, css }
import ./challenge_code
import ./hotels
import ./links
import ./player {
  carve, clock_at, close_early, figures, finish, london, look_away, melt_all, open_page,
  over_the_door, play, visit,
}
import ./samples {
  brides, brides_long_way, eight_day_challenge, first_of_march, five_day_challenge, hasty,
  hotel_under, march, march_hotel, march_short_way, nineteen_day_challenge, strangers,
}
import ./search

with test_tabs

// Returns the link without its origin, since each of a test's browsers has a different one.
fn copy_link(sender: BrowserTab) -> Text {
  sender.click("Challenge a friend")
  copied = sender.copied() else panic("the link is copied")
  link = copied.cut_text("page.test").1 else panic("it's a whole link")
  expect link.starts_with(sender.address()) and link.size <= sender.address().size + 120
  link
}

fn rival(tab: BrowserTab) -> Text { tab.texts(css(".rival")).join("") }

test "closing day copies a link by keyboard, and says that it did" {
  tab = open_page()
  expect not tab.is_visible("Challenge a friend")
  close_early(tab)
  tab.press_in("Challenge a friend", "enter")
  expect tab.copied() == "https://page.test{five_day_challenge}" and tab.address() == strangers
  expect tab.is_visible("The link is copied, with your best of 5 days.")
}

test "a frozen tab sends the best that another tab has set since" {
  set_time_limit(120s)
  (tab, elsewhere) = (open_page(), open_page(browser: "elsewhere"))
  close_early(tab)
  play(elsewhere, hotels.all()[0].search_season)
  elsewhere.click("Start over")
  tab.store(:local, "ledger", elsewhere.stored(:local, "ledger"), is_heard: false)
  expect copy_link(tab) != five_day_challenge
  expect tab.is_visible("The link is copied, with your best of 12 days.")
}

test "a link brings the score to its own hotel, where it stays" {
  set_time_limit(180s)
  sender = open_page(browser: "sender")
  close_early(sender)
  tab = open_page(address: copy_link(sender), zone: london)
  expect tab.address() == strangers and figures(tab) == ["Day 1", "Record 12"]
  expect tab.is_visible("Your friend lasted 5 days.")
  expect tab.stored_keys(:local) == ["challenges"]

  tab.click("Hotels")
  expect tab.texts(css(".score"))[0] == "Record: 12 days" and not tab.is_visible("Best poem")
  tab.click(css(".brochure b", text: "Plover Lodge"))
  expect rival(tab) == ""
  visit(tab, "The Stranger’s Rest")
  expect rival(tab) == "Your friend lasted 5 days."
  tab.reload()
  for step in ["Hint", "Melt the word STRANGER", "Melt S, letter 1 of SPLAYS", "Start over"] {
    tab.click(step)
    expect rival(tab) == "Your friend lasted 5 days."
  }
}

test "closing day says that the friend tied, and then that they won" {
  set_time_limit(180s)
  tab = open_page(address: five_day_challenge)
  close_early(tab)
  expect rival(tab) == "Your friend lasted 5 days. You tied with your friend."
  tab.click("Start over")
  play(tab, hotels.all()[0].search_season)
  expect tab.has_text(css(".note"), "That equals the record!")
  expect rival(tab) == "Your friend lasted 5 days. You beat your friend by 7 days!"
}

test "a link has the sender's best, and a shorter one doesn't replace it" {
  set_time_limit(180s)
  sender = open_page(browser: "sender")
  play(sender, hotels.all()[0].search_season)
  sender.click("Start over")
  close_early(sender)
  tab = open_page(address: copy_link(sender))
  expect rival(tab) == "Your friend lasted 12 days."
  tab.visit(five_day_challenge)
  expect rival(tab) == "Your friend lasted 12 days."
  close_early(tab)
  expect rival(tab) == "Your friend lasted 12 days. You fell short by 7 days."

  // What's sent on is the player's own best, and not the friend's.
  expect copy_link(tab) == five_day_challenge
}

const brides_sentence = "THE BRIDES STRAINED THEIR BRANDS NEAR THE COASTS"

test "a friend who outlasted the search has the record, which isn't the player's best" {
  set_time_limit(180s)
  sender = open_page(browser: "sender")
  carve(sender, brides_sentence)
  melt_all(sender, brides_long_way)
  expect copy_link(sender) == nineteen_day_challenge

  tab = open_page(address: nineteen_day_challenge)
  expect figures(tab) == ["Day 1", "Record 19"] and rival(tab) == "Your friend lasted 19 days."
  expect tab.count(css(".forecast li")) == 19
  melt_all(tab, brides_long_way[..1])
  tab.click("Hotels")
  expect tab.texts(css(".score"))[7..] == ["Best: 2 days"]

  third = open_page(address: sender.address(), browser: "third")
  expect figures(third) == ["Day 1", "Record 17"] and rival(third) == ""
}

test "hints and closing day go by a friend's record, until the player equals it" {
  set_time_limit(180s)
  tab = open_page(address: nineteen_day_challenge)
  play(tab, hotel_under(brides_sentence).search_season)
  expect tab.has_text(css(".note"), "closes after 17 days. The record is 2 days longer.")
  expect rival(tab) == "Your friend lasted 19 days. You fell short by 2 days."
  tab.click("Reveal the record")
  expect tab.count(css(".poem li")) == 19 and tab.texts(css(".poem li")).last() == "He rained."

  tab.click("Start over")
  tab.click("Hint")
  expect tab.texts(css(".note"))
    == ["Try {brides_long_way[0]}. The concierge sees a way to day 19."]
  melt_all(tab, brides_long_way[..17])
  expect figures(tab) == ["Day 18", "Record 19"]
  melt_all(tab, brides_long_way[17..])
  expect tab.has_text(css(".note"), "The record is yours!")
  expect rival(tab) == "Your friend lasted 19 days. You tied with your friend."
}

test "a date's challenge leaves the season alone, and its stamp can still be gold" {
  set_time_limit(180s)
  sender = open_page(browser: "sender")
  sender.click("Today’s hotel")
  melt_all(sender, march_short_way)
  expect copy_link(sender) == eight_day_challenge

  tab = open_page(address: march_hotel, zone: london)
  melt_all(tab, march_short_way[..2])
  tab.visit(eight_day_challenge)
  expect figures(tab) == ["Day 3", "Record 16"] and rival(tab) == "Your friend lasted 8 days."
  expect tab.address() == march_hotel and tab.stored(:local, "guest_book") is none

  carve(tab, "THE SPARKS ARE STREAMING FROM THE HEARTHS")
  expect rival(tab) == ""
  tab.click("Today’s hotel")
  tab.click("Start over")
  play(tab, march(1))
  expect tab.texts(css(".award b")) == ["Gold stamp."]
  expect rival(tab) == "Your friend lasted 8 days. You beat your friend by 8 days!"
}

test "a challenge for a date that isn't open isn't kept for later"
    with Clock = clock_at("2027-02-27T09:00:00Z") {
  set_time_limit(120s)
  tab = open_page(address: eight_day_challenge, zone: london)
  expect tab.is_visible("That link’s hotel isn’t open.")
  expect tab.address() == strangers and rival(tab) == ""
  look_away(tab, 48h)
  tab.click("Today’s hotel")
  expect tab.address() == march_hotel and rival(tab) == ""
}

test "opening a challenge at a closed hotel leaves the ledger and the guest book as they were" {
  set_time_limit(120s)
  tab = open_page(address: march_hotel)
  season = hasty(march(1))
  finish(tab, first_of_march, season)
  before = ["ledger", "guest_book"].map(key => tab.stored(:local, key))
  tab.visit(
    "{march_hotel}&challenge={challenge_code.write(hotels.venue_on(first_of_march), march(1))}"
  )
  expect rival(tab) == "Your friend lasted 16 days. You fell short by {16 - season.day()} days."
  expect tab.texts(css(".award b")) == ["Plain stamp."]
  tab.visit(five_day_challenge)
  expect ["ledger", "guest_book"].map(key => tab.stored(:local, key)) == before
}

test "tabs share their challenges, and each shows only its own hotel's" {
  set_time_limit(120s)
  tab = open_page(address: brides)
  tab.click("Hint")
  other = open_page(address: five_day_challenge)
  expect rival(tab) == "" and tab.has_text(css(".note"), "a way to day 17.")
  _ = open_page(address: nineteen_day_challenge)
  expect rival(tab) == "Your friend lasted 19 days." and figures(tab) == ["Day 1", "Record 19"]
  expect rival(other) == "Your friend lasted 5 days."
}

test "a frozen tab hears of a challenge at its next move" {
  set_time_limit(120s)
  (tab, elsewhere) = (open_page(), open_page(address: five_day_challenge, browser: "elsewhere"))
  tab.store(:local, "challenges", elsewhere.stored(:local, "challenges"), is_heard: false)
  tab.click("Melt S, letter 1 of SPLAYS")
  expect rival(tab) == "Your friend lasted 5 days." and figures(tab) == ["Day 2", "Record 12"]
}

test "a challenge shows even if it can't be saved" {
  set_time_limit(120s)
  tab = open_page()
  tab.set_storage_full(true)
  tab.visit(five_day_challenge)
  tab.click("Melt S, letter 1 of SPLAYS")
  expect rival(tab) == "Your friend lasted 5 days."
}

test "the longest season that 44 letters allow goes through a link" {
  set_time_limit(180s)
  venue = hotel_under("{"o ".repeat(42)}go").venue()
  longest = search.longest_from(venue.opening)
  address = "/?sentence={"o%20".repeat(42)}go"
  link = links.with_challenge(address, venue, longest)
  tab = open_page(address: link)
  expect link.size <= address.size + 120 and tab.address() == address
  expect rival(tab) == "Your friend lasted 43 days."
}

test "a link that opens no hotel leaves no challenge, even at the hotel that opens instead" {
  set_time_limit(120s)
  tab = open_page()
  for query in ["sentence=zz", "sentence=", "date=soon&{strangers.trim_prefix("/?")}"] {
    tab.visit("/?{query}&{five_day_challenge.cut('&').1 else ""}")
    expect tab.address() == strangers and rival(tab) == ""
    expect tab.count(css(".bad-link")) == if query == "sentence=" { 0 } else { 1 }
    expect tab.stored_keys(:local).is_empty()
  }
}

test "a link that's cut short or moved opens its hotel, and says that there's no challenge" {
  set_time_limit(120s)
  (link, sentence) = each(
    (five_day_challenge[..five_day_challenge.size - 2], "THE STRANGER SPLAYS THE STRINGS"),
    (five_day_challenge.replace("stranger", "ranger"), "THE RANGER SPLAYS THE STRINGS"),
  )
  tab = open_page(address: link)
  expect over_the_door(tab) == sentence and rival(tab) == ""
  expect tab.is_visible("That link’s challenge can’t be read. Ask for it again.")
}

test "a challenge fits a phone, and leaves the forecast in sight on a desktop" {
  set_time_limit(120s)
  tab = open_page(address: five_day_challenge)
  tab.resize(1280, 800)
  strip = tab.bounding_box(css(".forecast"))
  expect strip.y + strip.height <= 800.0
  close_early(tab)
  for width in [320, 390, 761] {
    tab.resize(width, 700)
    expect not tab.overflows_horizontally(css("html"))
    expect not tab.overflows_horizontally(css(".desk"))
  }
}

fn listed(tab: BrowserTab) -> List<Text> { tab.texts(css(".brochure > li")) }

test "a friend's carved hotel is listed once, even before the first move" {
  set_time_limit(180s)
  tab = open_page(address: nineteen_day_challenge)
  tab.click("Today’s hotel")
  tab.reload()
  tab.click("Hotels")
  expect listed(tab)[7..] == ["The Carver’s Inn The brides strained their brands near the coasts"]
  tab.click(css(".brochure b", text: "The Carver’s Inn"))
  expect figures(tab) == ["Day 1", "Record 19"] and rival(tab) == "Your friend lasted 19 days."
  melt_all(tab, brides_long_way[..1])
  tab.click("Hotels")
  expect listed(tab).size == 8 and tab.texts(css(".score"))[7..] == ["Best: 2 days"]
}

test "a plain link lists no hotel, and nor does a challenge at a date or at one of the seven" {
  set_time_limit(120s)
  tab = open_page(address: "/?sentence=she+splays")
  tab.visit(eight_day_challenge)
  tab.visit(five_day_challenge)
  tab.click("Hotels")
  expect listed(tab).size == 7
}

test "an empty challenge can't be read, and the link that's sent on has no fragment" {
  set_time_limit(120s)
  tab = open_page(
    address: "/?sentence=the+stranger+splays+the+strings&challenge=#top",
    zone: london,
  )
  expect tab.is_visible("That link’s challenge can’t be read. Ask for it again.")
  close_early(tab)
  tab.click("Challenge a friend")
  expect tab.copied() == "https://page.test{five_day_challenge}"
}
