// The guest book, a month at a time.
import icons { Icon }
import time { Date, YearMonth }
import ../almanac { first_date, in_words }
import ../game
import ../guest_book { Stamp }
import ../hotels
import ../saves
import ../today
import ./keepsake { Keepsake }
import ./stamp { StampMark, Streak, label_of }

const weekdays = ["Mon", "Tue", "Wed", "Thu", "Fri", "Sat", "Sun"]

pub view Months(on.choose: Date) {
  // Until a page is turned, the book follows today into a new month.
  var turned_to: YearMonth? = none
  live this_month = max(today.date, first_date).year_month()
  live month = @turned_to else @this_month

  // A link to tomorrow, or a clock that went back, can leave something to show in a later month.
  live last_month = max(@this_month, (saves.ledger.latest_date() else first_date).year_month())

  task catch_up {
    _ = today.refresh()
    saves.read_again()
  }

  fn can_turn(months: Int) -> Bool {
    if months < 0 { @month > first_date.year_month() } else { @month < @last_month }
  }

  fn turn(months: Int) {
    if can_turn(months) { @turned_to = @month.plus_months(months) }
  }

  <div class="guest-book">
    <header>
      // These aren't `disabled`, which would drop the keyboard's focus at the first or last month.
      <button
        class="ghost icon"
        aria-label="Previous month"
        aria-disabled={not can_turn(-1)}
        on.click={turn(-1)}
      >
        <Icon name={icons.chevron_left}/>
      </button>
      <h3 aria-live="polite">"{time.month_names[@month.month - 1]} {@month.year}"</h3>
      <button
        class="ghost icon"
        aria-label="Next month"
        aria-disabled={not can_turn(1)}
        on.click={turn(1)}
      >
        <Icon name={icons.chevron_right}/>
      </button>
      <Streak/>
    </header>
    <div class="weekdays" aria-hidden="true">
      for name in weekdays { <span>{name}</span> }
    </div>
    <ol>
      for date in @month.first_day().through(@month.last_day()) key date.day_number() {
        <Square date={date} on.choose={on.choose(date)}/>
      }
    </ol>
    <p class="legend">
      <span><StampMark stamp={:plain}/>"Closed on its date"</span>
      <span><StampMark stamp={:gold}/>"Gold: as long as the record, with no help"</span>
    </p>
  </div>
}

table days_moved_by(key: Str) -> Int? {
  "ArrowLeft"  => -1
  "ArrowRight" => 1
  "ArrowUp"    => -7
  "ArrowDown"  => 7
  else         => none
}

view Square(date: Date, on.choose) {
  live best = saves.ledger.best(hotels.venue_on(date))
  live stamp = saves.book.stamp(date)

  fn move_focus(event: KeyEvent) {
    days = days_moved_by(event.key) else return
    event.prevent_default()
    next = date.plus_days(days) else return
    if next.month == date.month and next <= today.date { Window.focus("date-{next.day}") }
  }

  <li style.grid-column={date.weekday()} class.on-show={date == game.hotel.date}>
    <button
      id="date-{date.day}"
      class="plain"
      aria-label={describe(date, @stamp, @best.day())}
      aria-current={date == today.date}
      disabled={date > today.date}
      on.click={on.choose()}
      on.keydown={move_focus(event)}
    >
      <b>{date.day}</b>
      if @stamp is some(stamp) { <StampMark stamp={stamp}/> }
      if @best.day() > 1 { <small>"{@best.day()} days"</small> }
    </button>
    if @best.day() > 1 {
      <Keepsake
        name={hotels.wayside_title(date)}
        best={@best}
        aria-label="Best poem, {in_words(date)}"
      />
    }
  </li>
}

fn describe(date: Date, stamp: Stamp?, best: Int) -> Text {
  var parts: List<Text> = [in_words(date)]
  if stamp is some(earned) { parts.push(label_of(earned)) }
  if best > 1 { parts.push("Best: {best} days") }
  parts.join(". ")
}
