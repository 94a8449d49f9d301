// The game that's being played, and all that the player can do to it.
import browser
import router
import storage
import time { Date }
import widgets/toasts
import ./almanac { first_date, in_words }
import ./challenge_code
import ./challenges { Challenges }
import ./copier { copy_and_tell }
import ./guest_book { GuestBook }
import ./hotels { Hotel }
import ./ledger { Ledger }
import ./links { Link, Objection, link_to }
import ./season { Season }
import ./sentence { Melt }
import ./sound
import ./stay { Stay }
import ./today
import ./venue { Venue }

pub live built_in = hotels.all()
live saved = storage.slot("ledger", Ledger {}, on.outside_change: catch_up())

// This has its own slot, since a tab that's still on an earlier release would drop it from the
// ledger.
live saved_book = storage.slot("guest_book", GuestBook())
pub live book = @saved_book.value

// So has this, for the same reason.
live saved_challenges = storage.slot("challenges", Challenges(), on.outside_change: catch_up())

// These are read once, since the address soon goes back to the hotel's usual one.
var linked_hotel: Hotel? = link().hotel(today.date)
var linked_challenge: Text? = router.query("challenge")

var stay = Stay(first_hotel(), @saved.value, @saved_challenges.value)

// What's wrong with the link that opened the page, until the player has moved on.
pub var bad_link: Objection? = link().objection(today.date)

pub live hotel = @stay.hotel
pub live venue = @hotel.venue()
pub live season = @stay.season
pub live friend = @stay.friend
pub live record = @stay.record()
pub live holds_record = @stay.holds_record()
pub live notice = @stay.notice
pub live is_closed = @season.is_over()

fn link() -> Link {
  Link { date: router.query("date") else "", sentence: router.query("sentence") else "" }
}

pub fn dismiss_bad_link() { @bad_link = none }

fn first_hotel() -> Hotel {
  if @linked_hotel is some(linked) { return linked }
  link_to(@saved.value.last_key()).hotel(today.date) else @built_in[0]
}

// The hotel that opens in place of a bad link's gets no challenge.
task open_challenge {
  (some(place), some(code)) = (copy @linked_hotel, copy @linked_challenge) else return
  linked = place.venue()
  if challenge_code.read(code, linked) is some(theirs) {
    @saved_challenges.change(it => it.note(linked, theirs))
    catch_up()
  } else {
    toasts.show(
      "That link’s challenge can’t be read. Ask for it again.",
      kind: :error,
      duration: 10s,
    )
  }
}

// The address names the hotel, and so is a link to share.
task keep_address {
  restart on @venue

  router.replace(links.usual_address(@venue))
}

pub fn best_at(place: Venue) -> Season { @saved.value.best(place) }

pub fn record_at(place: Hotel) -> Season {
  place.record(best_at(place.venue()), @saved_challenges.value.friend(place.venue()))
}

// The latest date whose hotel has been visited, or else the first.
pub fn latest_date() -> Date {
  dates = @saved.value.keys().filter_map(key => if key is :dated(date) { date } else { none })
  dates.max() else first_date
}

// The carved hotels that the player has played or been challenged at.
pub fn carved_venues() -> List<Venue> {
  var venues = List<Venue>()
  for key in Set.of(@saved.value.keys() + @saved_challenges.value.keys()) {
    venues.push(hotels.carved_venue(key) else continue)
  }

  venues
}

pub fn melt(choice: Melt) {
  if was_behind() { return }
  if not @stay.melt(choice) {
    sound.knock()
    return
  }

  if @is_closed and @hotel.date is not none {
    (closed, now) = (@stay, today.refresh())
    @saved_book.change(it => it.note_melt(closed, now))
  }

  finish_move()
  sound.drip(@season.day())
  if @is_closed { sound.chime() }
}

pub fn ask_for_hint() {
  @stay.ask_for_hint()
  if @notice is :hinted(_, _) { note_help() }
}

// The player has been shown a hint or the record, so this hotel's stamp can no longer turn gold.
pub fn note_help() {
  date = @hotel.date else return
  @saved_book.change(it => it.note_help(date))
}

pub action copy_challenge() {
  overlap if running

  // A tab that was frozen may not have heard of the player's best.
  read_again()
  (address, best) = (window.origin + router.url.cut('#').0, copy @stay.best)
  text = links.with_challenge(address, @venue, best)
  await copy_and_tell("link", text, detail: ", with your best of {best.day()} days")
}

pub fn undo() {
  if @season.day() > 1 { go_back_to(@season.day() - 1) }
}

pub fn start_over() { go_back_to(1) }

fn go_back_to(day: Int) {
  if was_behind() { return }
  @stay.go_back_to(day)
  finish_move()
}

pub fn visit(take place: Hotel) {
  read_again()
  @stay = Stay(place, @saved.value, @saved_challenges.value)
  finish_move()
}

pub fn visit_today() {
  date = today.refresh()
  if date < first_date {
    toasts.show("The Wayside Inn opens on {in_words(first_date)}.")
  } else {
    visit(hotels.for_date(date))
  }
}

pub fn visit_next() {
  here = @built_in.find_where(it => it.venue() == @venue) else -1
  visit(@built_in[(here + 1) % @built_in.size])
}

fn finish_move() {
  dismiss_bad_link()
  (here, played) = (@venue, @season)
  @saved.change(it => it.note(here, played))
}

// Another tab may have played at this hotel, and a move from the old season would erase its days.
fn catch_up() { @stay.catch_up(@saved.value, @saved_challenges.value) }

// A tab that was frozen hears of nothing, so each move checks that it's made on today's sentence.
fn was_behind() -> Bool {
  shown = copy @season
  read_again()
  @season != shown
}

pub fn read_again() {
  @saved.read_again()
  @saved_book.read_again()
  @saved_challenges.read_again()
}
