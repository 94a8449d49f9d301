// A button that brings out the poem of the player's best season at a hotel.
import icons { Icon }
import ../season { Season }
import ./leaflet { Leaflet }
import ./recital { CopyButton, Recital }

pub view Keepsake(name: Str, best: Season, ...button) {
  var is_open = false

  <button class="ghost" on.click={@is_open = true} ...>
    <Icon name={icons.scroll_text}/>"Best poem"
  </button>
  if @is_open {
    <div class="keepsake">
      <Leaflet title="Your best poem" on.close={@is_open = false}>
        <section class="paper light">
          <Recital title={name} season={best}/>
          <footer class="row"><CopyButton title={name} season={best}/></footer>
        </section>
      </Leaflet>
    </div>
  }
}
