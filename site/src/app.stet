import widgets/toasts
import ./game
import ./views/calendar { Calendar }
import ./views/closing { Closing }
import ./views/desk { Desk }
import ./views/door { Door }

view Page() {
  <main class="dark">
    <header class="masthead"><h1>"The Melting Hotel Sentence"</h1></header>
    <div class="hotel" class.closed={game.is_closed}>
      <Door/>
      if not game.is_closed { <Calendar/> }
      <Desk/>
      if game.is_closed { <Closing/> }
    </div>
    <toasts.ToastList/>
  </main>
}
