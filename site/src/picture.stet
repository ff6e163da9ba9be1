// Keeps the scene in step with the game, and paints it on the page's canvases.
import browser
import ./game
import ./keeper
import ./paint/brush { Pen, Spot }
import ./paint/marks
import ./paint/scene { Scene }

var scene: Scene? = none

task follow_game {
  var last_frame = await Window.next_frame()
  loop {
    now = await Window.next_frame()
    if not (@scene?.is_of(game.glacier) else false) { @scene = Scene(game.glacier) }
    if edit @scene is some(scene) {
      hour = F64(game.glacier.hour) + game.hour_fraction
      scene.follow(game.glacier, hour, (now - last_frame) / 1000.0)
    }

    last_frame = now
  }
}

pub fn ball_at(spot: Spot) -> Int? { (try @scene).ball_at(spot) }

// A phone shrinks the whole picture, so its names need larger letters.
fn name_size() -> F64 {
  if Window.size().0 < 600 { 38.0 } else { 20.0 }
}

fn keep_painting(canvas: HTMLCanvasElement, paint: fn(Pen, Scene)) {
  pen = canvas.get_context("2d") else return
  loop {
    if @scene is some(scene) and scene.is_of(game.glacier) { paint(pen, scene) }
    _ = await Window.next_frame()
  }
}

pub fn show_glacier(canvas: HTMLCanvasElement) {
  await keep_painting(canvas, (pen, scene) => {
    scene.paint(pen, game.glacier)
    scene.paint_marks(pen, game.glacier, game.outlooks, keeper.watched_id, name_size())
    if keeper.tool is some(tool) and keeper.pointer is some(place) {
      marks.paint_cursor(pen, tool, place)
    }
  })
}

pub fn show_close_up(canvas: HTMLCanvasElement) {
  await keep_painting(
    canvas,
    (pen, scene) => scene.paint_close_up(pen, game.glacier, keeper.watched_id),
  )
}
