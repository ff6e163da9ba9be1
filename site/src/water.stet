// How a press bends the stream. The other tools act only on a click, but Water follows a drag too.
//
// A press may turn out to be the start of a swipe, or the second half of a double click on a button
// that has just gone, whose click the page will drop. So its points are held back until it has
// become a drag or a click.
import ./keeper
import ./rules/field { Point }

type Grip = loose | waiting | dragging

// The browser sends a click after the press has been let go, so `held_back` outlasts the grip.
data Pull { grip: Grip = :loose, held_back: List<Point> = [] }

var pull = Pull {}

fn is_in_hand() -> Bool { keeper.tool == :water }

pub fn is_dragging() -> Bool { @pull.grip == :dragging }

// Any press puts an end to the one before it, even if it's not meant for the ice.
pub fn begin_press(is_for_ice: Bool) {
  @pull = Pull { grip: if is_for_ice and is_in_hand() { :waiting } else { :loose } }
}

pub fn follow(point: Point) {
  if not is_in_hand() { let_go() }
  match @pull.grip {
    :loose => {}
    :waiting => @pull.held_back.push(point)
    :dragging => keeper.use_tool(point)
  }
}

pub fn begin_drag() {
  if @pull.grip != :waiting { return }
  @pull.grip = :dragging
  catch_up()
}

pub fn let_go() { @pull.grip = :loose }

// Bends the stream through each point that was held back.
pub fn catch_up() {
  if not is_in_hand() { return }
  for point in replace(edit @pull.held_back, []) { keeper.use_tool(point) }
}
