// The game that's being played, and all that the player can do to it.
import widgets/toasts
import ./almanac { first_date, in_words }
import ./arrival
import ./hotels { Hotel }
import ./saves
import ./sentence { Melt }
import ./sound
import ./stay { Stay }
import ./today

pub live built_in = hotels.all()

var stay = Stay(arrival.hotel() else @built_in[0], saves.ledger, saves.challenges)

pub live hotel = @stay.hotel
pub live venue = @hotel.venue()
pub live season = @stay.season
pub live best = @stay.best
pub live friend = @stay.friend
pub live record = @stay.record()
pub live holds_record = @stay.holds_record()
pub live notice = @stay.notice
pub live is_closed = @season.is_over()

pub fn melt(choice: Melt) {
  if catch_up_before_move() == :other_season { return }
  if not @stay.melt(choice) {
    sound.knock()
    return
  }

  if @is_closed and @hotel.date is not none { saves.note_melt(copy @stay, today.refresh()) }
  finish_move()
  sound.drip(@season.day())
  if @is_closed { sound.chime() }
}

pub fn ask_for_hint() {
  @stay.ask_for_hint()
  if @notice is :hinted(_, _) { note_help() }
}

// The player has been shown a hint or the record, so this hotel's stamp can no longer turn gold.
pub fn note_help() {
  if @hotel.date is some(date) { saves.note_help(date) }
}

pub fn undo() {
  if @season.day() > 1 { go_back_to(@season.day() - 1) }
}

pub fn start_over() { go_back_to(1) }

fn go_back_to(day: Int) {
  if catch_up_before_move() == :other_season { return }
  @stay.go_back_to(day)
  finish_move()
}

pub fn visit(take place: Hotel) {
  saves.read_again()
  @stay = Stay(place, saves.ledger, saves.challenges)
  finish_move()
}

pub fn visit_today() {
  date = today.refresh()
  if date < first_date {
    toasts.show("The Wayside Inn opens on {in_words(first_date)}.")
  } else {
    visit(hotels.for_date(date))
  }
}

pub fn visit_next() {
  here = @built_in.find_where(it => it.venue() == @venue) else -1
  visit(@built_in[(here + 1) % @built_in.size])
}

fn finish_move() {
  arrival.dismiss_bad_link()
  saves.note_season(copy @venue, copy @season)
}

// Another tab may have played at this hotel, and a move from the old season would erase its days.
pub fn catch_up() { @stay.catch_up(saves.ledger, saves.challenges) }

type CatchUp = same_season | other_season

// A tab that was frozen may be showing an old season, and a move that was meant for that one isn't
// made on another.
fn catch_up_before_move() -> CatchUp {
  shown = copy @season
  saves.read_again()
  if @season == shown { :same_season } else { :other_season }
}
