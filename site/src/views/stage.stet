// The picture of the glacier.
import browser
import icons { Icon }
import ../commands
import ../game
import ../keeper
import ../paint/brush { scene_height, scene_width }
import ../picture
import ../presses
import ../rules/forecast
import ../words
import ./report { Report }

// Their strip has no room for more.
const most_warnings = 2

pub view Stage(on.see_map) {
  <div class="stage">
    <Field/>
    if game.season != :summer {
      <Report on.see_map={on.see_map()}/>
    } else if game.is_newcomer {
      <Welcome/>
    } else {
      <Warnings/>
    }
  </div>
}

view Welcome() {
  <div class="welcome">
    <p>
      <strong>"These are glacier mice. "</strong>
      "Each shades the ice into a pedestal, then falls off it and turns a new side to the sun. "
      "Keep them tumbling for five summers, and away from the cracks."
    </p>
    <button class="primary" on.click={game.play()}>"Begin the summer"</button>
  </div>
}

view Warnings() {
  live dangers = forecast.dangers(game.outlooks)

  <div class="warnings">
    for danger in @dangers[..min(@dangers.size, most_warnings)] {
      name = game.glacier.herd.mice[danger.id].name
      <button class="small" on.click={keeper.watch(danger.id)}>
        <Icon name={icons.triangle_alert}/>
        "{name} will roll into a crack in {words.time_until(danger.hour, game.glacier.hour)}"
      </button>
    }
    if @dangers.size > most_warnings { <span>"and {@dangers.size - most_warnings} more"</span> }
  </div>
}

view Field() {
  <canvas
    id="glacier"
    width={scene_width}
    height={scene_height}
    role="button"
    tabindex="0"
    aria-describedby="glacier-keys"
    aria-label="The glacier, with {game.glacier.herd.count_on_ice().with_noun("mouse", "mice")} on it"
    class.holds-tool={keeper.tool is not none}
    class.holds-water={keeper.tool == :water}
    on.click={presses.click(event)}
    on.pointerdown={presses.begin(event)}
    on.pointermove={presses.follow(event)}
    on.pointerup={presses.end()}
    on.pointercancel={presses.end()}
    on.pointerleave={keeper.point_away()}
    on.keydown={commands.press_on_glacier(event)}
    on.blur={keeper.point_away()}
    on.mount={await picture.show_glacier(element)}
  ></canvas>
  <p id="glacier-keys" class="keys">{words.glacier_keys}</p>
}
