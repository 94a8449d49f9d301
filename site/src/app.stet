import icons { Icon }
import widgets/toasts
import ./game
import ./views/brochure { Brochure }
import ./views/calendar { Calendar }
import ./views/closing { Closing }
import ./views/desk { Desk }
import ./views/door { Door }
import ./views/workshop { Workshop }

type Popup = brochure | workshop

var popup: Popup? = none

view Page() {
  <main class="dark">
    <header class="masthead">
      <h1>"The Melting Hotel Sentence"</h1>
      <button class="ghost" on.click={@popup = :brochure}>
        <Icon name={icons.hotel}/>"Hotels"
      </button>
      <button class="ghost" on.click={@popup = :workshop}>
        <Icon name={icons.pickaxe}/>"Carve your own"
      </button>
    </header>
    <div class="hotel" class.closed={game.is_closed}>
      <Door/>
      if not game.is_closed { <Calendar/> }
      <Desk/>
      if game.is_closed { <Closing/> }
    </div>
    if @popup == :brochure { <Brochure on.close={@popup = none}/> }
    if @popup == :workshop { <Workshop on.close={@popup = none}/> }
    <toasts.ToastList/>
  </main>
}
