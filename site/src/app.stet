import icons { Icon }
import widgets/toasts
import ./copier { BrowserCopier, Copier }
import ./game
import ./keys
import ./sound
import ./speaker { Speaker, WebAudio }
import ./views/bad_link { BadLink }
import ./views/brochure { Brochure }
import ./views/forecast_strip { ForecastStrip }
import ./views/closing { Closing }
import ./views/desk { Desk }
import ./views/door { Door }
import ./views/reason
import ./views/rules { Rules }
import ./views/workshop { Workshop }

with Speaker = WebAudio {}
with Copier = BrowserCopier {}

// No sound goes around the one function that obeys Mute.
claim never uses Speaker.play except [sound.play]

type Popup = brochure | workshop | rules

var popup: Popup? = none

view Page() {
  <main class="dark" style.min-height="{reason.least_page_height}px" on.keydown={keys.press(event)}>
    <Masthead/>
    <BadLink/>
    <div class="hotel" class.closed={game.is_closed}>
      <Door/>
      <Desk/>
      if game.is_closed {
        <Closing key={game.venue.key().text()}/>
      } else {
        <ForecastStrip/>
      }
    </div>
    if @popup == :brochure { <Brochure on.close={@popup = none}/> }
    if @popup == :workshop { <Workshop on.close={@popup = none}/> }
    if @popup == :rules { <Rules on.close={@popup = none}/> }
    <toasts.ToastList/>
  </main>
}

view Masthead() {
  <header class="masthead">
    <h1>"The Melting Hotel Sentence"</h1>
    <button class="ghost" aria-label="Today’s hotel" on.click={game.visit_today()}>
      <Icon name={icons.calendar_heart}/> <span class="wide-only">"Today’s hotel"</span>
    </button>
    <Opener opens={:brochure} label="Hotels"><Icon name={icons.hotel}/></Opener>
    <Opener opens={:workshop} label="Carve your own"><Icon name={icons.pickaxe}/></Opener>
    <Opener opens={:rules} label="How to play"><Icon name={icons.book_open}/></Opener>
    <button
      class="ghost"
      aria-label={if sound.is_on { "Mute" } else { "Unmute" }}
      on.click={sound.toggle()}
    >
      <Icon name={if sound.is_on { icons.volume_2 } else { icons.volume_x }}/>
    </button>
  </header>
}

view Opener(opens: Popup, label: Str, children: view()) {
  <button class="ghost" aria-label={label} on.click={@popup = opens}>
    children() <span class="wide-only">{label}</span>
  </button>
}
