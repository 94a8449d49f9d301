// Closing day's poem, beside the one that the record makes.
import icons { Icon }
import widgets/tabs
import widgets/toasts
import ../game
import ../poem

table Author | label: Str {
  player     | "Your poem"
  record     | "Reveal the record"
}

pub view Closing() {
  var author = Author.player
  live shown = if @author == :player { game.season } else { game.record }

  fn copy_poem() {
    if await Clipboard.write(poem.as_text(game.hotel.name, @shown)) {
      toasts.show("The poem is copied.", kind: :success)
    } else {
      toasts.show("This browser wouldn’t copy the poem.", kind: :error)
    }
  }

  <section class="closing light" aria-label="Closing day">
    <tabs.Tabs
      id="poems"
      aria-label="Poems"
      items={Author.all}
      selected={@author}
      on.select={@author = value}
    >
      view label(choice) { {choice.label} }
    </tabs.Tabs>
    <tabs.Panel id="poems">
      <h2>{game.hotel.name}</h2>
      <p class="dates">{poem.dates(@shown)}</p>
      <ol class="poem" key={@author}>
        for i, verse in poem.verses(@shown) key i {
          <li style.animation-delay="{500 + i * 130}ms">
            {verse.before}<span class="melting">{verse.melting}</span>{verse.after}
          </li>
        }
      </ol>
    </tabs.Panel>
    <footer class="row">
      <button on.click={await copy_poem()}><Icon name={icons.feather}/>"Copy the poem"</button>
    </footer>
  </section>
}
