// Where the player carves a sentence of their own, which is judged as they type.
import ../explanation { explain }
import ../game
import ../hotels { Draft, most_letters }
import ./desk { Faulty }
import ./leaflet { Leaflet }

// This outlasts the dialog, so that a slip of the hand doesn't lose a half-written sentence.
var text = ""

pub view Workshop(on.close) {
  live draft = hotels.read_draft(@text)

  fn open_hotel() {
    game.visit(hotels.for_sentence(@text) else return)
    on.close()
  }

  <Leaflet title="Carve your own sentence" on.close={on.close()}>
    <form class="workshop" on.submit={open_hotel()}>
      <input
        aria-label="Your sentence"
        placeholder="She swings the gold crowns"
        autofocus
        autocomplete="off"
        value={edit @text}
      />
      <div role="status"><Verdict draft={@draft}/></div>
      <footer>
        <button class="primary" disabled={@draft is not :ready(_)}>"Open the hotel"</button>
      </footer>
    </form>
  </Leaflet>
}

pub view Verdict(draft: Draft) {
  match draft {
    :faulty([], _) => <p class="note">
      "Words that hide other words last the longest, as PLANETS hides PLANTS, PANTS and ANTS."
    </p>
    :faulty(words, fault) => {
      <Faulty words={words} fault={fault}/>
      <p class="note refusal">{explain(fault, words)}</p>
    }
    :uncarvable => <p class="note refusal">"Only the letters A to Z can be carved."</p>
    :too_long => <p class="note refusal">"Only {most_letters} letters fit over the door."</p>
    :frozen_solid => <p class="note refusal">
      "That reads properly, but nothing could melt from it."
    </p>
    :ready(_) => <p class="note">
      "That reads properly. Once it’s open, the page’s address shares the sentence. "
      "On closing day, “Challenge a friend” sends your score."
    </p>
  }
}
