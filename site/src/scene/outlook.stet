// The light, the time of year and the crowd, which all drift after the game.
import ../season { Season }
import ./paint { Color, ease, one_if }

// All but the count of guests go from 0 to 1.
pub data Outlook { thaw: F64, left_sun: F64, right_sun: F64, night: F64, guests: F64 }

// Spring is in full flower on the day of the hotel's record.
pub fn outlook_for(season: Season, record: Season) -> Outlook {
  is_closed = season.is_over()
  Outlook {
    thaw: F64(season.melts.size) / F64(max(record.melts.size, 1)),
    left_sun: one_if(season.weather() == :left_sun and not is_closed),
    right_sun: one_if(season.weather() == :right_sun and not is_closed),
    night: one_if(is_closed),
    guests: F64(season.day()),
  }
}

pub fn Outlook.approach(edit self, goal: Outlook, seconds: F64) {
  @thaw = ease(@thaw, goal.thaw, 2.0 * seconds)
  @guests = ease(@guests, goal.guests, 3.0 * seconds)
  @left_sun = ease(@left_sun, goal.left_sun, 3.0 * seconds)
  @right_sun = ease(@right_sun, goal.right_sun, 3.0 * seconds)
  @night = ease(@night, goal.night, if goal.night > @night { 1.8 * seconds } else { 7.0 * seconds })
}

pub fn Outlook.sun(self) -> F64 { @left_sun + @right_sun }

// A daytime color, as it looks in this light.
pub fn Outlook.lit(self, color: Color, alpha: F64 = 1.0) -> Text {
  color.toward(Color(0x0d2a4d), 0.62 * @night).css(alpha: alpha)
}
