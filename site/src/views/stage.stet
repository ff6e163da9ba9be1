// The picture of the glacier.
import browser
import icons { Icon }
import vectors { vec2 }
import ../game
import ../keeper
import ../paint/brush { Spot, scene_height, scene_width }
import ../picture
import ../rules/field { Point }
import ../rules/forecast
import ../words
import ./report { Report }

fn spot_of(event: PointerEvent) -> Spot { vec2(event.x, event.y) * (scene_width / event.width) }
fn point_of(event: PointerEvent) -> Point { brush.point_under(spot_of(event)) }

fn press_key(event: KeyEvent) {
  if event.alt or event.ctrl or event.meta { return }
  match event.key {
    "ArrowUp" => keeper.nudge_pointer(:north)
    "ArrowRight" => keeper.nudge_pointer(:east)
    "ArrowDown" => keeper.nudge_pointer(:south)
    "ArrowLeft" => keeper.nudge_pointer(:west)
    "Enter" | " " => if not event.repeat { keeper.click_at_pointer() }
    else => return
  }

  event.prevent_default()
}

// More than this would cover the field.
const most_warnings = 2

pub view Stage(on.see_map) {
  <div class="stage">
    <Field/>
    if game.season != :summer {
      <Report on.see_map={on.see_map()}/>
    } else if game.is_newcomer {
      <Welcome/>
    } else {
      <Warnings/>
    }
  </div>
}

view Welcome() {
  <div class="welcome">
    <p>
      <strong>"These are glacier mice. "</strong>
      "Each shades the ice into a pedestal, then falls off it and turns a new side to the sun. "
      "Keep them tumbling for five summers, and away from the cracks."
    </p>
    <button class="primary" on.click={game.play()}>"Begin the summer"</button>
  </div>
}

view Warnings() {
  live dangers = forecast.dangers(game.outlooks)

  <div class="warnings">
    for danger in @dangers[..min(@dangers.size, most_warnings)] {
      name = game.glacier.herd.mice[danger.id].name
      <button class="small" on.click={keeper.watch(danger.id)}>
        <Icon name={icons.triangle_alert}/>
        "{name} will roll into a crack in {words.time_until(danger.hour, game.glacier.hour)}"
      </button>
    }
    if @dangers.size > most_warnings { <span>"and {@dangers.size - most_warnings} more"</span> }
  </div>
}

view Field() {
  // A name can move, so this is the one that the latest press began on.
  var pressed_name: Int? = none

  fn press(event: PointerEvent) {
    @pressed_name = picture.name_at(spot_of(event))
    if event.button == 0 and @pressed_name is none { keeper.press(point_of(event)) }
  }

  fn move(event: PointerEvent) {
    if picture.name_at(spot_of(event)) is none {
      keeper.point_at(point_of(event))
    } else {
      keeper.point_at_name(point_of(event))
    }
  }

  fn click(event: PointerEvent) {
    if (@pressed_name else picture.name_at(spot_of(event))) is some(id) { return keeper.watch(id) }
    keeper.click(point_of(event), picture.ball_at(spot_of(event)))
  }

  <canvas
    id="glacier"
    width={scene_width}
    height={scene_height}
    role="button"
    tabindex="0"
    aria-describedby="glacier-keys"
    aria-label="The glacier, with {game.glacier.herd.count_on_ice().with_noun("mouse", "mice")} on it"
    class.holds-tool={keeper.tool is not none}
    class.holds-water={keeper.tool == :water}
    on.click={click(event)}
    on.pointerdown={press(event)}
    on.pointermove={move(event)}
    on.pointerup={keeper.let_go()}
    on.pointercancel={keeper.let_go()}
    on.pointerleave={keeper.point_away()}
    on.keydown={press_key(event)}
    on.blur={keeper.point_away()}
    on.mount={await picture.show_glacier(element)}
  ></canvas>
  <p id="glacier-keys" class="keys">{words.glacier_keys}</p>
}
