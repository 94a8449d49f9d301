// The score, and the weather for each day from the opening to the record.
import icons { Icon }
import ../game

pub view ForecastStrip() {
  live today = game.season.day()
  live record = game.record.day()

  <div class="forecast">
    <p class="figure today">"Day " <strong>{@today}</strong></p>
    <ol aria-label="The forecast">
      for day in 1..=@record {
        sky = game.season.forecast.on(day)
        <li
          class="{sky.name}"
          class.past={day < @today}
          aria-current={day == @today}
          title="Day {day}: {sky.label}"
        >
          <Icon name={if sky == :cloud { icons.cloud } else { icons.sun }}/>
          <span>{day}<span class="sr-only">" {sky.label}"</span></span>
        </li>
      }
    </ol>
    <p class="figure record">"Record " <strong>{@record}</strong></p>
  </div>
}
