// Says why a melt was refused, in sight of the player and without moving the letters.
import page { Rect }
import ../game
import ./door
import ./perch { Band, perch_for }

// The room above and below a message that has left the desk, which style.css partly fills.
const margin = 10.0

// A refusal can make the desk shorter, which would move a page that's scrolled to its foot. So the
// page keeps this height until the refusal has gone.
pub var least_page_height = 0.0

task hold_page {
  restart on game.notice

  // The page still shows the notice before.
  shown = page.rect("main") else return
  @least_page_height = if game.notice is :refused(_, _) { shown.height } else { 0.0 }
}

pub view Reason(text: Str) {
  var lift = 0.0

  // Scrolling, resizing and messages that come and go can all move the desk, so each frame looks.
  task stay_in_sight {
    restart on text

    await next_draw()
    loop {
      @lift = needed_lift()
      _ = await Window.next_frame()
    }
  }

  <div class="reason">
    <p class="note refusal" class.lifted={@lift != 0.0} style.bottom="{@lift}px">{text}</p>
  </div>
}

// How far the message has to rise from its place on the desk.
fn needed_lift() -> F64 {
  (some(place), some(ice)) = (page.rect(".reason"), door.ice_in_window()) else return 0.0
  room = clear_height(place)
  if place.y + place.height <= room { return 0.0 }
  band = Band { top: pixels(ice.y), bottom: pixels(ice.y + ice.height) }
  place.y - margin - F64(perch_for(pixels(place.height + 2.0 * margin), band, pixels(room)))
}

// How far down the window the message can be read, since toasts and notices would lie over it.
fn clear_height(place: Rect) -> F64 {
  column = Rect { ..place, y: 0.0, height: F64(Window.size().1) }
  covers = [".toasts", "#notices"].filter_map(selector => page.rect(selector))
  covers.filter(it => it.height > 0.0 and it.overlaps(column)).map(it => it.y).min()
    else column.height
}

fn pixels(length: F64) -> Int {
  length.round().to_int() else panic("a length on the page is finite")
}
