// Works out what a press on the glacier is meant for, so that a tool only acts where it's aimed.
// water.stet has what a press does to the stream, and commands.stet has the keys.
import browser
import vectors { vec2 }
import ./keeper
import ./paint/brush { Spot, scene_width }
import ./picture
import ./rules/field { Point }
import ./water

// A pointer that stays within this many pixels is clicking, and not dragging.
const wobble = 8.0
const double_press_milliseconds = 500.0

// By this many pixels, a browser has decided whether a finger is scrolling.
const swipe_length = 16.0

// `start` is in the window's pixels, and `name` is the mouse whose name the press is meant for.
data Press { start: Spot, time: F64, name: Int? }

var latest: Press? = none

fn spot_of(event: PointerEvent) -> Spot { vec2(event.x, event.y) * (scene_width / event.width) }
fn point_of(event: PointerEvent) -> Point { brush.point_under(spot_of(event)) }

fn Press.travel(self, event: PointerEvent) -> Spot { vec2(event.client_x, event.client_y) - @start }

fn Press.is_repeated_by(self, event: PointerEvent) -> Bool {
  event.time_stamp - @time < double_press_milliseconds and @travel(event).length() < wobble
}

// A finger or a pen that sets off up or down is scrolling the page.
fn Press.is_dragged_by(self, event: PointerEvent) -> Bool {
  travel = @travel(event).abs()
  if event.touch or event.pen {
    travel.x > max(travel.y, swipe_length)
  } else {
    travel.length() >= wobble
  }
}

// A name may roll away between the halves of a double click, and the second is still meant for it.
fn name_meant_by(event: PointerEvent) -> Int? {
  if @latest is some(latest) and latest.is_repeated_by(event) and latest.name is some(id) {
    return id
  }

  picture.name_at(spot_of(event))
}

pub fn begin(event: PointerEvent) {
  name = name_meant_by(event)
  @latest = Press { start: vec2(event.client_x, event.client_y), time: event.time_stamp, name }
  water.begin_press(event.button == 0 and name is none)
  follow(event)
}

// The pointer has moved, whether it's pressed or not.
pub fn follow(event: PointerEvent) {
  water.follow(point_of(event))
  if @latest is some(latest) and latest.is_dragged_by(event) { water.begin_drag() }
  move_ring(event)
}

// The ring shows where a tool would go, so there's none on a name, unless a drag is crossing it.
fn move_ring(event: PointerEvent) {
  is_on_name = not water.is_dragging() and picture.name_at(spot_of(event)) is not none
  if is_on_name { keeper.point_away() } else { keeper.point_at(point_of(event)) }
}

pub fn end() { water.let_go() }

// Two fingers zoom the page, wherever the second one lands.
task end_for_a_pinch {
  window.on_pointerdown(event => if not event.is_primary { end() })
  await sleep(forever)
}

pub fn click(event: PointerEvent) {
  if (@latest?.name else picture.name_at(spot_of(event))) is some(id) { return keeper.watch(id) }

  // With Water, a click bends the stream twice: where it went down, and then, as with any tool,
  // where it came up. The second isn't idle, since it draws the rows nearby further along.
  water.catch_up()
  keeper.click(point_of(event), picture.ball_at(spot_of(event)))
}
