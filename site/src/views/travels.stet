// The map of the herd's travels, which can be wound back, magnified and saved.
import browser
import icons { Icon }
import extra/zoomable { Zoomable }
import ../game
import ../keeper
import ../paint/chart
import ../rules/calendar { hours_per_day }

fn save_picture() {
  canvas = document.element("canvas#map")
  picture = await canvas.blob("image/png") else return
  Files.download(File([picture], "slow-travels.png", type: "image/png"))
}

pub view Travels() {
  // This is none while the map keeps up with the present.
  var wound_back_to: Int? = none
  live today = game.glacier.hour.ceil_div(hours_per_day)
  live day = min(@wound_back_to else @today, @today)
  live until = min(@day * hours_per_day, game.glacier.hour)

  task paint {
    restart on @until, keeper.watched_id, game.glacier.seed, game.glacier.ice.stream

    await next_draw()
    canvas = document.element("canvas#map")
    chart.paint(canvas.get_context("2d") else return, game.glacier, @until, keeper.watched_id)
  }

  <Zoomable label="Map">
    <canvas
      id="map"
      width={chart.width}
      height={chart.height}
      role="img"
      aria-label="The trail of every mouse"
    ></canvas>
  </Zoomable>
  <div class="controls">
    <output>"After {@day.with_noun("day", "days")}"</output>
    <input
      type="range"
      aria-label="Days shown"
      min="0"
      max={@today}
      disabled={@today == 0}
      value={@day}
      on.input={@wound_back_to = if value < @today { value } else { none }}
    />
    <button on.click={await save_picture()}><Icon name={icons.download}/>"Save the map"</button>
  </div>
}
