// The game that's being played, and all that the player can do to it.
import browser
import router
import storage
import time { Date }
import widgets/toasts
import ./almanac { first_date, in_words }
import ./challenge_code
import ./challenges { Challenges }
import ./copier { copy_and_tell }
import ./guest_book { GuestBook }
import ./hotels { Hotel }
import ./ledger { Ledger, name_of }
import ./links { Link, Objection, link_to }
import ./season { Season }
import ./sentence { Melt }
import ./sound
import ./stay { Stay }
import ./today

pub live built_in = hotels.all()
live saved = storage.slot("ledger", Ledger {}, on.outside_change: catch_up())

// This has its own slot, since a tab that's still on an earlier release would drop it from the
// ledger.
live saved_book = storage.slot("guest_book", GuestBook())
pub live book = @saved_book.value

// So has this, for the same reason.
live saved_challenges = storage.slot("challenges", Challenges(), on.outside_change: catch_up())

// These are read once, since the address soon goes back to the hotel's usual one.
var linked_hotel: Hotel? = link().hotel(today.date)
var linked_challenge: Text? = router.query("challenge")

var stay = Stay(first_hotel(), @saved.value, @saved_challenges.value)

// What's wrong with the link that opened the page, until the player has moved on.
pub var bad_link: Objection? = link().objection(today.date)

pub live hotel = @stay.hotel
pub live season = @stay.season
pub live friend = @stay.friend
pub live record = @stay.record()
pub live holds_record = @stay.holds_record()
pub live notice = @stay.notice
pub live is_closed = @season.is_over()

fn link() -> Link {
  Link { date: router.query("date") else "", sentence: router.query("sentence") else "" }
}

pub fn dismiss_bad_link() { @bad_link = none }

fn first_hotel() -> Hotel {
  if @linked_hotel is some(linked) { return linked }
  link_to(@saved.value.last_visited).hotel(today.date) else @built_in[0]
}

// The hotel that opens in place of a bad link's gets no challenge.
task open_challenge {
  (some(place), some(code)) = (copy @linked_hotel, copy @linked_challenge) else return
  if challenge_code.read(code, place.opening(), place.date) is some(theirs) {
    @saved_challenges.change(it => it.note(theirs, place.date))
    catch_up()
  } else {
    toasts.show(
      "That link’s challenge can’t be read. Ask for it again.",
      kind: :error,
      duration: 10s,
    )
  }
}

// The address names the hotel, and so is a link to share.
task keep_address {
  restart on @hotel

  if @hotel.date is some(date) {
    router.replace("?date={date}")
  } else {
    router.replace("?sentence={name_of(@season).lower_ascii()}")
  }
}

pub fn best_at(place: Hotel) -> Season { @saved.value.best(place.opening(), date: place.date) }

pub fn record_at(place: Hotel) -> Season {
  place.record(best_at(place), @saved_challenges.value.friend(place.opening(), place.date))
}

pub fn best_on(date: Date) -> Season { @saved.value.best(hotels.opening_on(date), date: date) }

// The latest date whose hotel has been visited, or else the first.
pub fn latest_date() -> Date {
  @saved.value.entries.keys().filter_map(name => Date.parse(name)).max() else first_date
}

// The player's best season under each carved sentence that they've played or been challenged at.
// These aren't Hotels, since each record takes a search.
pub fn carved_bests() -> List<Season> {
  var bests = List<Season>()
  for name in Set.of(@saved.value.entries.keys() + @saved_challenges.value.names()) {
    :ready(opening) = hotels.read_draft(name) else continue
    if @built_in.any(it => it.search_season.lines[0] == opening.sentence()) { continue }
    bests.push(@saved.value.best(opening))
  }

  bests
}

pub fn melt(choice: Melt) {
  if was_behind() { return }
  if not @stay.melt(choice) {
    sound.knock()
    return
  }

  if @is_closed and @hotel.date is not none {
    (closed, now) = (@stay, today.refresh())
    @saved_book.change(it => it.note_melt(closed, now))
  }

  finish_move()
  sound.drip(@season.day())
  if @is_closed { sound.chime() }
}

pub fn ask_for_hint() {
  @stay.ask_for_hint()
  if @notice is :hinted(_, _) { note_help() }
}

// The player has been shown a hint or the record, so this hotel's stamp can no longer turn gold.
pub fn note_help() {
  date = @hotel.date else return
  @saved_book.change(it => it.note_help(date))
}

pub action copy_challenge() {
  overlap if running

  // A tab that was frozen may not have heard of the player's best.
  read_again()
  (address, best) = (window.origin + router.url.cut('#').0, copy @stay.best)
  text = links.with_challenge(address, best, @hotel.date)
  await copy_and_tell("link", text, detail: ", with your best of {best.day()} days")
}

pub fn undo() {
  if @season.day() > 1 { go_back_to(@season.day() - 1) }
}

pub fn start_over() { go_back_to(1) }

fn go_back_to(day: Int) {
  if was_behind() { return }
  @stay.go_back_to(day)
  finish_move()
}

pub fn visit(take place: Hotel) {
  read_again()
  @stay = Stay(place, @saved.value, @saved_challenges.value)
  finish_move()
}

pub fn visit_today() {
  date = today.refresh()
  if date < first_date {
    toasts.show("The Wayside Inn opens on {in_words(first_date)}.")
  } else {
    visit(hotels.for_date(date))
  }
}

pub fn visit_next() {
  here = @built_in.find_where(it => it.name == @hotel.name) else -1
  visit(@built_in[(here + 1) % @built_in.size])
}

fn finish_move() {
  dismiss_bad_link()
  (played, date) = (@season, @hotel.date)
  @saved.change(it => it.note(played, date: date))
}

// Another tab may have played at this hotel, and a move from the old season would erase its days.
fn catch_up() { @stay.catch_up(@saved.value, @saved_challenges.value) }

// A tab that was frozen hears of nothing, so each move checks that it's made on today's sentence.
fn was_behind() -> Bool {
  shown = copy @season
  read_again()
  @season != shown
}

pub fn read_again() {
  @saved.read_again()
  @saved_book.read_again()
  @saved_challenges.read_again()
}
