// Marks that help the keeper, and aren't part of the world.
import ../rules/field { Point }
import ../rules/ice { Tool, dust_radius, shade_radius }
import ./brush { Pen, depth_scale, spot_of }

const ink = "#17354f"

// Shows how far the tool would reach.
pub fn paint_cursor(pen: Pen, tool: Tool, place: Point) {
  radius = match tool {
    :dust => dust_radius
    :shade => shade_radius
    :water => 32
  }

  brush.trace_circle(pen, spot_of(place), F64(radius), squash: depth_scale)
  brush.stroke_dashes(pen, ink, 2.0, [3.0, 9.0])
}
