import icons { Icon }
import widgets/toasts
import ./game
import ./views/brochure { Brochure }
import ./views/calendar { Calendar }
import ./views/closing { Closing }
import ./views/desk { Desk }
import ./views/door { Door }

var is_choosing = false

view Page() {
  <main class="dark">
    <header class="masthead">
      <h1>"The Melting Hotel Sentence"</h1>
      <button class="ghost" on.click={@is_choosing = true}>
        <Icon name={icons.hotel}/>"Hotels"
      </button>
    </header>
    <div class="hotel" class.closed={game.is_closed}>
      <Door/>
      if not game.is_closed { <Calendar/> }
      <Desk/>
      if game.is_closed { <Closing/> }
    </div>
    if @is_choosing { <Brochure on.close={@is_choosing = false}/> }
    <toasts.ToastList/>
  </main>
}
