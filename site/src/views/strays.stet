// A melt can bring help to where the ice stood, while the player is still trying letters there.
import page { Rect }
import ../game
import ./door

pub table Help | selector: Str {
  hint         | ".hint"
  record       | ".closing [role=tablist]"
}

// A tap that begins within a second has ended by then, and closing day's sheet has faded in.
const settling_time = 1200ms

// A browser gives a tap that lands on no button to one that's this near.
const fingers_reach = 16.0

// The help that takes no taps or clicks for now. Keys still work, since they aren't aimed.
pub var untouchable: List<Help> = []

task follow_season {
  restart on game.season

  // The page still shows the day before.
  stood = door.ice_in_window() else return
  await next_draw()
  @untouchable = Help.all.filter(it => page.rect(it.selector) is some(now) and is_near(now, stood))
  await sleep(settling_time)
  @untouchable = []
}

fn is_near(button: Rect, ice: Rect) -> Bool {
  ice.overlaps(Rect {
    x: button.x - fingers_reach,
    y: button.y - fingers_reach,
    width: button.width + 2.0 * fingers_reach,
    height: button.height + 2.0 * fingers_reach,
  })
}
