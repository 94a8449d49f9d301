// The three saves that this browser keeps for the game, and that its tabs share.
//
// Each has a slot of its own, since a tab that's still on an earlier release would drop whatever it
// didn't know from the ledger.
import storage
import time { Date }
import ./challenges { Challenges }
import ./game
import ./guest_book { GuestBook }
import ./ledger { Ledger }
import ./season { Season }
import ./stay { Stay }
import ./venue { Venue }

// The stay on show has its own copy of the seasons in these two, so it has to catch up when another
// tab changes them.
live ledger_slot = storage.slot("ledger", Ledger {}, on.outside_change: game.catch_up())
live challenges_slot = storage.slot("challenges", Challenges(), on.outside_change: game.catch_up())

// Nothing keeps a copy of the guest book, so there's nothing to catch up.
live book_slot = storage.slot("guest_book", GuestBook())

pub live ledger = @ledger_slot.value
pub live challenges = @challenges_slot.value
pub live book = @book_slot.value

// A tab that was frozen hears of nothing. If it missed a change, the stay has caught up by the time
// that this returns.
pub fn read_again() {
  @ledger_slot.read_again()
  @book_slot.read_again()
  @challenges_slot.read_again()
}

pub fn note_season(venue: Venue, season: Season) {
  @ledger_slot.change(it => it.note(venue, season))
}

pub fn note_challenge(venue: Venue, season: Season) {
  @challenges_slot.change(it => it.note(venue, season))
  game.catch_up()
}

pub fn note_melt(stay: Stay, today: Date) { @book_slot.change(it => it.note_melt(stay, today)) }

pub fn note_help(date: Date) { @book_slot.change(it => it.note_help(date)) }
