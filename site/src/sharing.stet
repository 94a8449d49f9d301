// The links that the page gives out: its own address, and a challenge.
import browser
import router
import ./copier { copy_and_tell }
import ./game
import ./links
import ./saves

// The address names the hotel, and so is a link to share.
task keep_address {
  restart on game.venue

  router.replace(links.usual_address(game.venue))
}

pub action copy_challenge() {
  overlap if running

  // A tab that was frozen may not have heard of the player's best.
  saves.read_again()
  (address, best) = (window.origin + router.url.cut('#').0, copy game.best)
  link = links.with_challenge(address, game.venue, best)
  await copy_and_tell("link", link, detail: ", with your best of {best.day()} days")
}
