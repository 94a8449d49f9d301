// What the link that opened the page asked for: a hotel, and perhaps a friend's challenge there.
import router
import widgets/toasts
import ./challenge_code
import ./hotels { Hotel }
import ./links { Link, Objection, link_to }
import ./saves
import ./today

// These are read once, since the address soon goes back to the hotel's usual one.
var linked_hotel: Hotel? = link().hotel(today.date)
var linked_challenge: Text? = router.query("challenge")

// What's wrong with the link, until the player has moved on.
pub var bad_link: Objection? = link().objection(today.date)

fn link() -> Link {
  Link { date: router.query("date") else "", sentence: router.query("sentence") else "" }
}

pub fn dismiss_bad_link() { @bad_link = none }

// The link's hotel, or else the last one that was visited, if a link would still open it.
pub fn hotel() -> Hotel? {
  if @linked_hotel is some(linked) { return linked }
  link_to(saves.ledger.last_key()).hotel(today.date)
}

// The hotel that opens in place of a bad link's gets no challenge.
task open_challenge {
  (some(venue), some(code)) = (@linked_hotel?.venue(), copy @linked_challenge) else return
  if challenge_code.read(code, venue) is some(theirs) {
    saves.note_challenge(venue, theirs)
  } else {
    toasts.show(
      "That link’s challenge can’t be read. Ask for it again.",
      kind: :error,
      duration: 10s,
    )
  }
}
