// The game that's being played, and all that the player can do to it.
import ./hotels { Hotel }
import ./season { Refusal, Season }
import ./sentence { Melt }

// What the front desk has to say about today.
pub type Notice = quiet | refused(Melt, Refusal)

pub live built_in = hotels.all()

pub var hotel: Hotel = hotels.all()[0]
pub var season: Season = hotels.all()[0].opening()
pub var notice = Notice.quiet

pub live is_closed = @season.is_over()

pub fn melt(choice: Melt) {
  var next = @season
  if next.melt(choice) is some(refusal) {
    @notice = :refused(choice, refusal)
  } else {
    move_to(next)
  }
}

pub fn undo() {
  if @season.day() > 1 { move_to(@season.back_to(@season.day() - 1)) }
}

pub fn start_over() { move_to(@hotel.opening()) }

fn move_to(take next: Season) {
  @season = next
  @notice = :quiet
}
