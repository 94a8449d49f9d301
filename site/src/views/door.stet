// The canvas, and over it an unseen button for each piece of ice.
import browser
import page { Rect }
import widgets/list_keys
import ../almanac { in_words }
import ../game
import ../scene/carving { Carving, Goal, Marks, goals_for }
import ../scene/layout
import ../scene/outlook { outlook_for }
import ../scene/scene { draw_scene }
import ../sentence { Melt }

// style.css changes its layout at the same width.
const narrow_query = "(max-width: 760px)"

var is_narrow = Window.matches_media(narrow_query)

// The piece that the pointer is on, by its name in `goals`.
var pointed: Melt? = none

live stage = if @is_narrow { layout.narrow } else { layout.wide }
live goals = goals_for(game.season, @stage.panel)

live todays_outlook = outlook_for(game.season, game.record)

live marks = Marks {
  pointed: if @pointed is some(name) { @goals.get(name)?.melt } else { none },
  hinted: if game.notice is :hinted(melt, _) { melt } else { none },
  blamed: if game.notice is :refused(melt, _) { melt.word_index() } else { none },
}

task follow_window {
  loop {
    await Window.wait_for(["resize"])
    @is_narrow = Window.matches_media(narrow_query)
  }
}

// The panel that holds the ice while the hotel is open, in pixels from the window's corner.
pub fn ice_in_window() -> Rect? {
  door = try page.rect(".door")
  (panel, scale) = (@stage.panel, door.width / @stage.width)
  Rect {
    x: door.x + panel.x * scale,
    y: door.y + panel.y * scale,
    width: panel.width * scale,
    height: panel.height * scale,
  }
}

fn animate(canvas: HTMLCanvasElement) {
  pen = canvas.get_context("2d") else return
  var carving = Carving {}, outlook = copy @todays_outlook
  var last_frame = await Window.next_frame()
  loop {
    now = await Window.next_frame()

    // For someone who wants less motion, each change is over at once and the scenery holds still.
    (seconds, time) = if Window.matches_media("(prefers-reduced-motion: reduce)") {
      (10.0, 0.0)
    } else {
      ((now - last_frame) / 1000.0, now / 1000.0)
    }

    last_frame = now
    carving.advance(@goals, @marks, seconds, @stage.ground)
    outlook.approach(@todays_outlook, seconds)
    scale = fit_to_screen(canvas)
    pen.set_transform(scale, 0, 0, scale, 0, 0)
    draw_scene(pen, @stage, outlook, carving, game.hotel.name, time)
  }
}

// Gives the canvas a pixel for each of the screen's, and returns how many make one unit of the
// stage.
fn fit_to_screen(canvas: HTMLCanvasElement) -> F64 {
  scale = F64(canvas.client_width) * min(window.device_pixel_ratio, 2.0) / @stage.width
  width = (@stage.width * scale).to_int_clamped(1, 8192)
  height = (@stage.height * scale).to_int_clamped(1, 8192)
  if canvas.width != width { canvas.width = width }
  if canvas.height != height { canvas.height = height }
  scale
}

pub view Door() {
  <div class="door" style.aspect-ratio="{@stage.width} / {@stage.height}">
    <canvas
      role="img"
      aria-label="Over the door: {sentence.written(game.season.sentence())}"
      on.mount={await animate(element)}
    ></canvas>
    if game.hotel.date is some(date) {
      <h2 class="dateline"><span class="sr-only">"{game.hotel.name}, "</span>{in_words(date)}</h2>
    }
    if not game.is_closed { <Pieces/> }
  </div>
}

// Tab stops at just one piece, and the arrow keys move among them.
view Pieces() {
  // This is a name and not a position, since an undo moves the pieces along.
  var last_focused: Melt? = none
  live current: Size = @goals.keys().find_where(name => name == @last_focused) else 0

  fn move_focus(event: KeyEvent) {
    move = list_keys.move_for(event.key, :row) else return
    next = list_keys.item_after(move, @current, @goals.size, :wrap, _ => true) else return
    event.prevent_default()
    Window.focus("piece-{next}")
  }

  fn choose(melt: Melt, position: Int, is_by_key: Bool) {
    // A button that's removed never hears the pointer leave.
    @pointed = none
    game.melt(melt)
    if game.notice is :refused(_, _) {
      // Nothing scrolls under a finger, but a key can be pressed with the ice out of sight.
      if is_by_key { Window.scroll_into_view("piece-{position}") }
    } else if not game.is_closed {
      Window.focus("piece-{min(position, @goals.size - 1)}")
    }
  }

  <div class="pieces" role="toolbar" aria-label="The sentence" on.keydown={move_focus(event)}>
    for i, name in @goals.keys() key name {
      goal = @goals.get(name) else continue
      <PieceButton
        name={name}
        goal={goal}
        id="piece-{i}"
        tabindex={if i == @current { 0 } else { -1 }}
        on.focus={@last_focused = name}
        on.click={choose(goal.melt, i, event.click_count == 0)}
      />
    }
  </div>
}

view PieceButton(name: Melt, goal: Goal, ...button) {
  <button
    class="plain"
    class.shaded={goal.is_shaded}
    aria-label="Melt {goal.label}"
    style.left="{100.0 * goal.area.x / @stage.width}%"
    style.top="{100.0 * goal.area.y / @stage.height}%"
    style.width="{100.0 * goal.area.width / @stage.width}%"
    style.height="{100.0 * goal.area.height / @stage.height}%"
    on.pointerenter={if not event.touch { @pointed = name }}
    on.pointerleave={@pointed = none}
    ...
  ></button>
}
