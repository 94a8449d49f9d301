// The device's local date, which moves on while the page is open.
import locale
import time { Date }

pub var date = read_clock()

fn read_clock() -> Date { locale.local_date(Clock.now()) else time.date(Clock.now()) }

// `date` can lag just after the clock is set, so whatever is decided by the date asks for it here.
pub fn refresh() -> Date {
  @date = read_clock()
  @date
}

// One sleep until midnight would miss a change of clock or zone. Each of these ends on the minute,
// as midnight does.
task follow_clock {
  loop {
    await sleep(Duration.from_ms(60_000 - Clock.now().ms().floor_mod(60_000)))
    _ = refresh()
  }
}

// Timers stop while a device sleeps or a tab is frozen.
task follow_waking {
  loop {
    await Window.wait_for(["focus", "pageshow", "visibilitychange"])
    _ = refresh()
  }
}
