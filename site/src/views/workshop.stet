// Where the player carves a sentence of their own, which is judged as they type.
import ../game
import ../hotels
import ./leaflet { Leaflet }
import ./verdict { Verdict }

// This outlasts the dialog, so that a slip of the hand doesn't lose a half-written sentence.
var text = ""

pub view Workshop(on.close) {
  live draft = hotels.read_draft(@text)

  fn open_hotel() {
    game.visit(hotels.for_sentence(@text) else return)
    on.close()
  }

  <Leaflet title="Carve your own sentence" on.close={on.close()}>
    <form class="workshop" on.submit={open_hotel()}>
      <input
        aria-label="Your sentence"
        placeholder="She swings the gold crowns"
        autofocus
        autocomplete="off"
        value={edit @text}
      />
      <div role="status"><Verdict draft={@draft}/></div>
      <footer>
        <button class="primary" disabled={@draft is not :ready(_)}>"Open the hotel"</button>
      </footer>
    </form>
  </Leaflet>
}
