// Each day's weather, and the words that it lets melt.

pub table Weather | label: Str         | symbol: Char {
  cloud           | "Cloudy"           | '-'
  left_sun        | "Sun on the left"  | 'L'
  right_sun       | "Sun on the right" | 'R'
}

// The sun warms half of the words. If there's a middle word, it's warmed from either side.
pub fn Weather.reaches(self, word: Size, word_count: Size) -> Bool {
  claim if self == :cloud { result }
  claim if self == :left_sun and word < word_count { result == (word <= word_count - 1 - word) }
  claim if self == :right_sun and word < word_count { result == (word >= word_count - 1 - word) }

  match self {
    :cloud => true
    :left_sun => word < (word_count + 1) / 2
    :right_sun => word >= word_count / 2
  }
}

// No day leaves the whole sentence in the shade, and no sunny day warms both of its ends.
pub proof fn sun_takes_one_side(weather: Weather, word_count: Size) {
  require word_count >= 1

  spec warms_first = weather.reaches(0, word_count)
  spec warms_last = weather.reaches(word_count - 1, word_count)
  claim warms_first or warms_last
  claim if weather != :cloud and word_count > 1 { warms_first != warms_last }
}

// A spell of weather that repeats all spring.
pub data Forecast { days: List<Weather> } where days.size >= 1

// Reads a forecast that's written in the source by the days' symbols, as in "--L-R".
pub fn Forecast.new(symbols: Str) -> Forecast {
  days = symbols.char_list().map(symbol => {
    Weather.all.first_where(weather => weather.symbol == symbol) else panic("no such weather")
  })

  Forecast { days }
}

// Opening day is day 1.
pub fn Forecast.on(self, day: Int) -> Weather {
  require day >= 1

  @days[(day - 1) % @days.size]
}

// The forecast's days come in their order, and then start again.
pub proof fn forecast_repeats(forecast: Forecast, day: Size) {
  require day >= 1
  claim if day <= forecast.days.size { forecast.on(day) == forecast.days[day - 1] }
  claim forecast.on(day + forecast.days.size) == forecast.on(day)
}

expect [1, 2, 3, 4, 5].map(day => Forecast("-LR").on(day))
  == [:cloud, :left_sun, :right_sun, :cloud, :left_sun]
