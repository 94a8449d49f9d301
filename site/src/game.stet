// The game that's being played, and all that the player can do to it.
import router
import storage
import ./hotels { Hotel }
import ./ledger { Ledger, name_of }
import ./search { longest_from }
import ./season { Refusal, Season }
import ./sentence { Melt }
import ./sound

// What the front desk has to say about today.
pub type Notice = quiet | refused(Melt, Refusal) | hinted(Melt, last_day: Int)

pub live built_in = hotels.all()
live saved = storage.slot("ledger", Ledger {})

pub var hotel: Hotel = first_hotel()
pub var season: Season = @saved.value.current(@hotel.opening())
pub var notice = Notice.quiet

pub live is_closed = @season.is_over()

fn first_hotel() -> Hotel {
  if hotels.for_sentence(router.query("sentence") else "") is some(linked) { return linked }
  hotels.for_sentence(@saved.value.last_visited) else @built_in[0]
}

pub fn best_at(place: Hotel) -> Int { @saved.value.best(place.opening()).day() }

pub fn melt(choice: Melt) {
  var next = @season
  if next.melt(choice) is some(refusal) {
    @notice = :refused(choice, refusal)
    sound.knock()
    return
  }

  move_to(next)
  sound.drip(@season.day())
  if @is_closed { sound.chime() }
}

pub fn ask_for_hint() {
  longest = longest_from(@season)
  if longest.melts.get(@season.melts.size) is some(next) { @notice = :hinted(next, longest.day()) }
}

pub fn undo() {
  if @season.day() > 1 { move_to(@season.back_to(@season.day() - 1)) }
}

pub fn start_over() { move_to(@hotel.opening()) }

// Each hotel is found as it was left. The address names it, and so is a link to share.
pub fn visit(take place: Hotel) {
  move_to(@saved.value.current(place.opening()))
  router.replace("?sentence={name_of(place.record).lower_ascii()}")
  @hotel = place
}

pub fn visit_next() {
  here = @built_in.find_where(it => it.name == @hotel.name) else -1
  visit(@built_in[(here + 1) % @built_in.size])
}

fn move_to(take next: Season) {
  @saved.change(it => it.note(next))
  @season = next
  @notice = :quiet
}
