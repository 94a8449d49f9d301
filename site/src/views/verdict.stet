// Says whether a sentence can be played, be it typed in the workshop or brought by a link.
import ../hotels { Draft, most_letters }
import ./faulty { Faulty }

pub view Verdict(draft: Draft) {
  match draft {
    :faulty([], _) => <p class="note">
      "Words that hide other words last the longest, as PLANETS hides PLANTS, PANTS and ANTS."
    </p>
    :faulty(words, fault) => <Faulty words={words} fault={fault}>
      view reason(text) { <p class="note refusal">{text}</p> }
    </Faulty>
    :uncarvable => <p class="note refusal">"Only the letters A to Z can be carved."</p>
    :too_long => <p class="note refusal">"Only {most_letters} letters fit over the door."</p>
    :frozen_solid => <p class="note refusal">
      "That reads properly, but nothing could melt from it."
    </p>
    :ready(_) => <p class="note">
      "That reads properly. Once it’s open, the page’s address shares the sentence. "
      "On closing day, “Challenge a friend” sends your score."
    </p>
  }
}
