// Says why the page didn't open the hotel that its link named.
import icons { Icon }
import ../game
import ./workshop { Verdict }

pub view BadLink() {
  draft = game.bad_link else return

  <div class="bad-link" role="alert">
    <div>
      <p><b>"That link’s sentence can’t be played."</b></p>
      <Verdict draft={draft}/>
    </div>
    <button class="ghost icon" aria-label="Dismiss" on.click={game.dismiss_bad_link()}>
      <Icon name={icons.x}/>
    </button>
  </div>
}
