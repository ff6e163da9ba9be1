// Works out what a press on the glacier is meant for, so that a tool only acts where it's aimed.
import browser
import vectors { vec2 }
import ./keeper
import ./paint/brush { Spot, scene_width }
import ./picture
import ./rules/field { Point }

// A pointer that stays within this many pixels is clicking, and not dragging.
const wobble = 8.0
const double_press_milliseconds = 500.0

// By this many pixels, a browser has decided whether a finger is scrolling.
const swipe_length = 16.0

// `start` is in the window's pixels, and `name` is the mouse whose name the press is meant for.
data Press { start: Spot, time: F64, name: Int? }

var latest: Press? = none

// A press may be the start of a swipe, or the second half of a double click on a button that has
// just gone, whose click the page will drop. So Water is held back until a click or a drag.
type Grip = loose | waiting | dragging

var grip = Grip.loose
var held_back = List<Point>()

fn spot_of(event: PointerEvent) -> Spot { vec2(event.x, event.y) * (scene_width / event.width) }
fn point_of(event: PointerEvent) -> Point { brush.point_under(spot_of(event)) }

fn Press.travel(self, event: PointerEvent) -> Spot { vec2(event.client_x, event.client_y) - @start }

fn Press.is_repeated_by(self, event: PointerEvent) -> Bool {
  event.time_stamp - @time < double_press_milliseconds and @travel(event).length() < wobble
}

// A finger or a pen that sets off up or down is scrolling the page.
fn Press.is_dragged_by(self, event: PointerEvent) -> Bool {
  travel = @travel(event).abs()
  if event.touch or event.pen {
    travel.x > max(travel.y, swipe_length)
  } else {
    travel.length() >= wobble
  }
}

pub fn begin(event: PointerEvent) {
  // A name may roll away between the halves of a double click.
  earlier = if @latest is some(latest) and latest.is_repeated_by(event) {
    latest.name
  } else {
    none
  }

  name = if earlier is none { picture.name_at(spot_of(event)) } else { earlier }
  @latest = Press { start: vec2(event.client_x, event.client_y), time: event.time_stamp, name }
  @grip = if event.button == 0 and name is none and keeper.tool == :water {
    :waiting
  } else {
    :loose
  }

  @held_back.clear()
  follow(event)
}

pub fn follow(event: PointerEvent) {
  if keeper.tool != :water { let_go() }
  if @grip != :loose { @held_back.push(point_of(event)) }
  if @grip == :waiting and @latest is some(latest) and latest.is_dragged_by(event) {
    @grip = :dragging
  }

  if @grip == :dragging { catch_up() }

  // The ring shows where a tool would go, so there's none on a name.
  is_on_name = @grip != :dragging and picture.name_at(spot_of(event)) is not none
  if is_on_name { keeper.point_away() } else { keeper.point_at(point_of(event)) }
}

pub fn let_go() { @grip = :loose }

// Two fingers zoom the page, wherever the second one lands.
task let_go_for_a_pinch {
  window.on_pointerdown(event => if not event.is_primary { let_go() })
  await sleep(forever)
}

pub fn click(event: PointerEvent) {
  if (@latest?.name else picture.name_at(spot_of(event))) is some(id) { return keeper.watch(id) }
  if keeper.tool == :water { catch_up() }
  keeper.click(point_of(event), picture.ball_at(spot_of(event)))
}

fn catch_up() {
  for point in replace(edit @held_back, []) { keeper.use_tool(point) }
}
