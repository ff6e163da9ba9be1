// The date and the weather, and the buttons that make time pass.
import icons { Icon }
import ../game
import ../rules/calendar { hours_per_summer, summer_count }
import ../rules/weather { Sky }
import ../words

fn sky_icon(sky: Sky) -> icons.Drawing {
  match sky {
    :clear => icons.sun
    :cloudy => icons.cloud_sun
    :drizzle => icons.cloud_drizzle
  }
}

pub view Almanac() {
  live now = game.glacier.weather()

  <div class="almanac">
    <Icon name={sky_icon(@now.sky)}/>
    <div>
      <div class="calendar">
        <strong id="date">{words.date(game.glacier.shown_hour())}</strong>
        for summer in 0..summer_count {
          hours = (game.glacier.hour - summer * hours_per_summer).clamp(0, hours_per_summer)
          <progress
            aria-label="Summer {summer + 1}"
            max={hours_per_summer}
            value={hours}
          ></progress>
        }
      </div>
      <small id="weather" class="muted">{words.weather_report(@now)}</small>
    </div>
  </div>
}

pub view PlayButtons() {
  <button class="primary play" disabled={game.season != :summer} on.click={game.play_or_pause()}>
    if game.is_playing {
      <Icon name={icons.pause}/>"Pause"
    } else {
      <Icon name={icons.play}/>"Play"
    }
  </button>
  <button
    class="icon"
    aria-label="Hurry"
    data-tip="Four times as fast"
    aria-pressed={game.is_hurried}
    on.click={game.toggle_hurry()}
  >
    <Icon name={icons.fast_forward}/>
  </button>
}
