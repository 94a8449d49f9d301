// Closing day's poem, beside the one that the record makes.
import widgets/tabs
import ../game
import ./recital { CopyButton, Recital }
import ./stamp { Award }
import ./strays

table Author | label: Str {
  player     | "Your poem"
  record     | "Reveal the record"
}

pub view Closing() {
  var author = Author.player
  live shown = if @author == :player { game.season } else { game.record }

  fn choose(choice: Author) {
    if choice == :record { game.note_help() }
    @author = choice
  }

  <section class="closing paper light" aria-label="Closing day">
    if game.hotel.date is some(date) { <Award date={date}/> }
    <tabs.Tabs
      id="poems"
      aria-label="Poems"
      class.untouchable={strays.untouchable.has(:record)}
      items={Author.all}
      selected={@author}
      on.select={choose(value)}
    >
      view label(choice) { {choice.label} }
    </tabs.Tabs>
    <tabs.Panel id="poems">
      <Recital key={@author} title={game.hotel.title()} season={@shown}/>
    </tabs.Panel>
    <footer class="row"><CopyButton title={game.hotel.title()} season={@shown}/></footer>
  </section>
}
