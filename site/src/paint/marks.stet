// Marks that help the keeper, and aren't part of the world.
import browser
import vectors { vec2 }
import ../rules/field { Point }
import ../rules/forecast { Outlook }
import ../rules/ice { Tool, dust_radius, shade_radius }
import ../rules/moss { Coat, Light }
import ./brush { Pen, Spot, depth_scale, spot_of }
import ./fur

pub const ink = "#17354f"
pub const alarm = "#d6361c"
pub const violet = "#8a35d6"

// Shows how far the tool would reach.
pub fn paint_cursor(pen: Pen, tool: Tool?, place: Point) {
  radius = match tool {
    some(:dust) => dust_radius
    some(:shade) => shade_radius
    some(:water) | none => 32
  }

  brush.trace_circle(pen, spot_of(place), F64(radius), squash: depth_scale)
  brush.stroke_dashes(pen, ink, 2.0, [3.0, 9.0])
}

fn color_of(outlook: Outlook) -> Str {
  if outlook.is_doomed { alarm } else { "#2a628f" }
}

// Dots along the way of the tumbles after the next, and a cross if they end in a crack.
pub fn paint_way(pen: Pen, outlook: Outlook) {
  stops = outlook.tumbles.map(tumble => spot_of(tumble.to))
  end = stops.last() else return
  brush.trace_line(pen, stops)
  brush.stroke_dashes(pen, color_of(outlook), 4.0, [0.1, 11.0])
  if outlook.is_doomed { paint_cross(pen, end, "#ff8a70") }
}

// An arrow for the next tumble.
pub fn paint_arrow(pen: Pen, middle: Spot, outlook: Outlook) {
  next = outlook.tumbles.first() else return
  ahead = brush.flat(next.side.vector())
  across = brush.flat(next.side.turned(2).vector()) * 17.0
  base = middle - ahead * 16.0
  brush.trace_line(pen, [base + across, base + ahead * 32.0, base - across, base + ahead * 8.0])
  pen.close_path()
  brush.stroke(pen, "#ffffffc0", 5.0)
  brush.fill(pen, color_of(outlook))
}

pub fn paint_cross(pen: Pen, center: Spot, color: Str) {
  for arm in [vec2(10.0, 10.0), vec2(10.0, -10.0)] {
    brush.trace_line(pen, [center - arm, center + arm])
    brush.stroke(pen, color, 5.0)
  }
}

// A spark on each patch that faces the light, which is larger where the light is stronger.
pub fn paint_growth(pen: Pen, coat: Coat, light: Light, center: Spot) {
  for i, patch in coat.patches {
    facing = patch.facing.vector()
    if patch.exposure(light) == 0 or facing.dot(brush.toward_viewer) < 0.0 { continue }
    spot = center + brush.project(facing) * fur.reach(coat, i)
    size = F64(patch.exposure(light)).sqrt() * 0.8
    brush.glow(pen, spot, size * 1.8, "255 244 160", 0.55)
    brush.trace_line(pen, brush.star(4, size, size / 4.0).map(corner => spot + corner))
    brush.fill(pen, "#fffde8")
  }
}

// A ring on the ice, round a mouse that has a task.
pub fn paint_task_ring(pen: Pen, foot: Spot, radius: F64) {
  brush.trace_circle(pen, foot, radius + 16.0, squash: depth_scale)
  brush.fill(pen, "{violet}30")
  brush.stroke(pen, violet, 8.0)
}

// The line from a name to its mouse.
pub fn paint_tether(pen: Pen, name: Spot, pin: Spot, size: F64) {
  for (color, width) in [("#ffffffc0", size * 0.26), (ink, size * 0.11)] {
    brush.trace_line(pen, [name, pin])
    brush.stroke(pen, color, width)
    brush.trace_circle(pen, pin, width / 2.0 + size * 0.13)
    brush.fill(pen, color)
  }
}
