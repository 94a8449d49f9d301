// A sentence that doesn't read, with a mark on the place where it goes wrong, and the reason why.
import ../explanation { explain }
import ../judge { Fault }
import ../sentence { Sentence, spell }

// The caller draws the reason's text, since the desk's has to rise into sight.
pub view Faulty(words: Sentence, fault: Fault, reason: view(Text)) {
  <p class="line">
    for index, word in words key index {
      if index > 0 { " " }
      if fault.word_index() == index {
        <mark>{spell(word)}</mark>
      } else {
        <span>{spell(word)}</span>
      }
    }
    if fault is :unfinished(_) { " " <mark>"…"</mark> }
  </p>
  reason(explain(fault, words))
}
