// Marks that help the keeper, and aren't part of the world.
import browser
import vectors { vec2 }
import ../rules/field { Point }
import ../rules/forecast { Outlook }
import ../rules/ice { Tool, dust_radius, shade_radius }
import ../rules/moss { Coat, Light }
import ../rules/mouse { Mouse }
import ./brush { Pen, Spot, depth_scale, spot_of }
import ./fur

const ink = "#17354f"
const alarm = "#d6361c"

// Shows how far the tool would reach.
pub fn paint_cursor(pen: Pen, tool: Tool?, place: Point) {
  radius = match tool {
    some(:dust) => dust_radius
    some(:shade) => shade_radius
    some(:water) | none => 32
  }

  brush.trace_circle(pen, spot_of(place), F64(radius), squash: depth_scale)
  brush.stroke_dashes(pen, ink, 2.0, [3.0, 9.0])
}

// An arrow for the next tumble, and dots along the way of those that follow it.
pub fn paint_outlook(pen: Pen, mouse: Mouse, outlook: Outlook) {
  next = outlook.tumbles.first() else return
  color = if outlook.is_doomed { alarm } else { "#2a628f" }
  foot = spot_of(mouse.place())
  stops = outlook.tumbles.map(tumble => spot_of(tumble.to))
  brush.trace_line(pen, stops)
  brush.stroke_dashes(pen, color, 4.0, [0.1, 11.0])

  ahead = brush.flat(next.side.vector())
  across = brush.flat(next.side.turned(2).vector()) * 17.0
  base = foot + ahead * (F64(mouse.coat.radius()) + 8.0)
  brush.trace_line(pen, [base + across, base + ahead * 32.0, base - across, base + ahead * 8.0])
  pen.close_path()
  brush.stroke(pen, "#ffffffc0", 5.0)
  brush.fill(pen, color)
  if outlook.is_doomed { paint_cross(pen, stops[stops.size - 1], "#ff8a70") }
}

pub fn paint_cross(pen: Pen, center: Spot, color: Str) {
  for arm in [vec2(10.0, 10.0), vec2(10.0, -10.0)] {
    brush.trace_line(pen, [center - arm, center + arm])
    brush.stroke(pen, color, 5.0)
  }
}

// A spark on each patch that faces the light, which is larger where the light is stronger.
pub fn paint_growth(pen: Pen, coat: Coat, light: Light, center: Spot) {
  for i, patch in coat.patches {
    facing = patch.facing.vector()
    if patch.exposure(light) == 0 or facing.dot(brush.toward_viewer) < 0.0 { continue }
    spot = center + brush.project(facing) * fur.reach(coat, i)
    size = F64(patch.exposure(light)).sqrt() * 0.8
    brush.glow(pen, spot, size * 1.8, "255 244 160", 0.55)
    brush.trace_line(pen, brush.star(4, size, size / 4.0).map(corner => spot + corner))
    brush.fill(pen, "#fffde8")
  }
}

pub table Tag | paper: Str  | lettering: Str {
  plain       | "#ffffffb0" | ink
  watched     | ink         | "white"
  in_danger   | alarm       | "white"
}

pub fn paint_name(pen: Pen, name: Str, above: Spot, tag: Tag, size: F64) {
  pen.font = "600 {size}px system-ui, sans-serif"
  pen.text_align = :center
  pen.text_baseline = :middle
  width = pen.measure_text(name).width + size * 0.8
  x = above.x.clamp(width / 2.0, brush.scene_width - width / 2.0)
  pen.begin_path()
  pen.round_rect(x - width / 2.0, above.y - size * 1.4, width, size * 1.4, size)
  brush.fill(pen, tag.paper)
  pen.fill_style = tag.lettering
  pen.fill_text(name, x, above.y - size * 0.66)
}
