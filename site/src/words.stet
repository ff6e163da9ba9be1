// How the page puts the glacier's facts into words.
import ./rules/calendar { day_of, summer_of }
import ./rules/weather { Sky, Weather }

pub fn date(hour: Int) -> Text { "Summer {summer_of(hour)}, day {day_of(hour)}" }

table sky_word(sky: Sky) -> Str {
  :clear   => "Clear"
  :cloudy  => "Cloudy"
  :drizzle => "Drizzle"
}

pub fn weather_report(now: Weather) -> Text {
  "{sky_word(now.sky)}, with a warm {now.wind.name} wind"
}
