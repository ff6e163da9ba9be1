// Keeps the scene in step with the game, and paints it on the page's canvases.
import browser
import vectors { vec2 }
import ./game
import ./keeper
import ./paint/brush { Pen, Spot, scene_height, scene_width }
import ./paint/labels
import ./paint/marks
import ./paint/scene { Scene, close_up_span }
import ./paint/tags { Tag }

var scene: Scene? = none
var name_size = name_size_for_window()
live laid_out = labels.lay_out(game.glacier.herd.mice, game.outlooks, @name_size)
live tasked_ids = game.contest.current_tasks().map(task => Int(task.mouse))

// A press goes by the names as they were last painted.
var painted_tags = List<Tag>()

task follow_game {
  var last_frame = await Window.next_frame()
  loop {
    now = await Window.next_frame()
    if not (@scene?.is_of(game.glacier) else false) { @scene = Scene(game.glacier) }
    if edit @scene is some(scene) {
      scene.follow(game.glacier, hour_of_the_sun(), (now - last_frame) / 1000.0)
    }

    @name_size = name_size_for_window()
    last_frame = now
  }
}

// For someone who has asked for less motion, the shadows and the sky stay as they are at noon.
fn hour_of_the_sun() -> F64 {
  if Window.matches_media("(prefers-reduced-motion: reduce)") { return 6.0 }
  F64(game.glacier.hour) + game.hour_fraction
}

// These give the mouse whose name or ball is showing at a spot.
pub fn name_at(spot: Spot) -> Int? { tags.name_at(spot, @painted_tags) }
pub fn ball_at(spot: Spot) -> Int? { (try @scene).ball_at(spot) }

// A phone shrinks the whole picture, so its names need larger letters.
fn name_size_for_window() -> F64 {
  if Window.size().0 < 600 { 38.0 } else { 20.0 }
}

// Gives a canvas as many pixels as it covers on the screen, with `size` as its units.
fn fit_to_screen(pen: Pen, size: Spot) {
  canvas = pen.canvas
  width = (F64(canvas.client_width) * min(window.device_pixel_ratio, 2.0)).round()
  if F64(canvas.width) != width {
    canvas.width = width
    canvas.height = (width * size.y / size.x).floor()
  }

  pen.reset_transform()
  pen.scale(width / size.x, width / size.x)
  pen.image_smoothing_quality = :medium
}

fn keep_painting(canvas: HTMLCanvasElement, size: Spot, paint: fn(Pen, Scene)) {
  pen = canvas.get_context("2d") else return
  loop {
    fit_to_screen(pen, size)
    if @scene is some(scene) and scene.is_of(game.glacier) { paint(pen, scene) }
    _ = await Window.next_frame()
  }
}

pub fn show_glacier(canvas: HTMLCanvasElement) {
  await keep_painting(canvas, vec2(scene_width, scene_height), (pen, scene) => {
    scene.paint_with_marks(pen, game.glacier, game.outlooks, @tasked_ids)
    @painted_tags = tags.measure(
      pen,
      scene.carry(@laid_out),
      game.glacier.herd.mice,
      game.outlooks,
      keeper.watched_id,
      @tasked_ids,
      @name_size,
    )
    tags.paint(pen, @painted_tags, game.outlooks, @name_size)
    if keeper.pointer is some(place) { marks.paint_cursor(pen, keeper.tool, place) }
  })
}

pub fn show_close_up(canvas: HTMLCanvasElement) {
  await keep_painting(
    canvas,
    vec2(close_up_span, close_up_span),
    (pen, scene) => scene.paint_close_up(pen, game.glacier, keeper.watched_id),
  )
}
