import ./views/calendar { Calendar }
import ./views/desk { Desk }
import ./views/door { Door }

view Page() {
  <main class="dark">
    <header class="masthead"><h1>"The Melting Hotel Sentence"</h1></header>
    <Door/>
    <Calendar/>
    <Desk/>
  </main>
}
