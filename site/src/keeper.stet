// The keeper's hands: the tool that they hold, where they point it, and the mouse they're watching.
import widgets/toasts
import ./game
import ./paint/brush { spot_of }
import ./paint/props { parasol_covers }
import ./rules/compass { Side }
import ./rules/field { Point }
import ./rules/glacier { Glacier }
import ./rules/ice { Tool, shade_radius }
import ./rules/mouse { Mouse }
import ./words

// A tool that's used within this many millimeters of a mouse brings it into the close-up.
const noticing_distance = 170.0

// With no tool in hand, the keeper only looks.
pub var tool: Tool? = :dust
pub var pointer: Point? = none

// An id only means something in the herd of one seed, and the herd can be replaced.
data Choice { seed: u32, id: Int }

fn Choice.is_in(self, glacier: Glacier) -> Bool {
  @seed == glacier.seed and @id < glacier.herd.mice.size
}

var chosen: Choice? = none

pub live watched_id = if @chosen is some(chosen) and chosen.is_in(game.glacier) {
  chosen.id
} else {
  game.first_found
}

pub fn watch(id: Int) { @chosen = Choice { seed: game.glacier.seed, id } }

pub fn watch_next() {
  mice = game.glacier.herd.mice
  for step in 1..mice.size {
    id = (@watched_id + step) % mice.size
    if not mice[id].is_lost { return watch(id) }
  }
}

pub fn pick_up(picked: Tool?) { @tool = picked }

pub fn use_tool(point: Point) {
  game.tend(@tool else return, point) catch refusal { toasts.show(words.refusal(refusal)) }
}

// A shade goes far enough off that the moss stays in the sun.
pub fn use_tool_beside(mouse: Mouse, side: Side) {
  steps = if @tool == :shade { shade_radius / 10 + 3 } else { mouse.coat.radius() / 10 + 3 }
  use_tool(mouse.place().toward(side, steps))
}

// Balls and parasols are above the ice, so a click on one means it, and not the ice behind.
pub fn click(point: Point, clicked_mouse: Int?) {
  if (clicked_mouse else game.glacier.herd.nearest(point, noticing_distance)) is some(id) {
    watch(id)
  }

  parasol = game.glacier.ice.shades.last_where(shade => parasol_covers(shade, spot_of(point)))
  use_tool(if @tool == :shade { parasol else point } else { point })
}

pub fn point_at(point: Point) { @pointer = point }

// Moves the pointer 2 cm, for the arrow keys. It starts from the watched mouse.
pub fn nudge_pointer(side: Side) {
  to = (@pointer else game.glacier.herd.mice[@watched_id].place()).toward(side, 2)
  point_at(Point { x: to.x.clamp(0, field.width), y: to.y.clamp(0, field.depth) })
}

pub fn click_at_pointer() { click(@pointer else return, none) }

pub fn point_away() { @pointer = none }
