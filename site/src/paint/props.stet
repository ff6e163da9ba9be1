// The things that the keeper puts on the ice.
import browser
import math { tau }
import random
import vectors { vec2 }
import ../rules/field { Point }
import ../rules/ice { Dust, dust_hours, dust_radius, shade_radius }
import ./brush { Pen, Spot, between, depth_scale, spot_of }

const canopy_offset: Spot = vec2(0.0, -105.0)
const canopy_radii: Spot = vec2(72.0, 40.0)

// A pinch always scatters the same way, and loses its grains one by one as it washes off.
pub fn paint_dust(pen: Pen, dust: Dust) {
  center = spot_of(dust.center)
  share_left = F64(dust.hours_left) / F64(dust_hours)
  brush.glow(pen, center, F64(dust_radius), "84 62 44", 0.55 * share_left, squash: depth_scale)

  var rng = random.stream(dust.center.x, dust.center.y)
  pen.fill_style = "#43352ad0"
  for _ in 0..2 * dust.hours_left {
    distance = F64(dust_radius) * rng.float().pow(0.8)
    grain = center + brush.flat(brush.heading(rng.float() * tau)) * distance
    size = between(edit rng, 1.2, 3.4)
    pen.fill_rect(grain.x, grain.y, size, size * 0.8)
  }
}

pub fn paint_shade(pen: Pen, place: Point) {
  brush.glow(
    pen,
    spot_of(place),
    F64(shade_radius) + 5.0,
    "26 58 112",
    0.36,
    squash: depth_scale,
    core: 0.88,
  )
}

// A paper parasol, which is thin enough to show a mouse behind it.
pub fn paint_parasol(pen: Pen, place: Point) {
  foot = spot_of(place)
  hub = foot + canopy_offset
  peak = hub - vec2(0.0, 23.0)
  brush.trace_line(pen, [foot, peak])
  brush.stroke(pen, "#8a6238", 5.0)
  for panel in 0..12 {
    rim = [panel, panel + 1].map(rib => {
      hub + brush.heading(F64(rib) * tau / 12.0).times(canopy_radii)
    })

    brush.trace_line(pen, [peak, rim[0], rim[1], peak])
    brush.fill(pen, if panel % 2 == 0 { "#ee9a3cdc" } else { "#fff4dcdc" })
    brush.stroke(pen, "#8a623880", 1.2)
  }

  brush.trace_circle(pen, peak, 4.5)
  brush.fill(pen, "#8a6238")
}

pub fn parasol_covers(place: Point, spot: Spot) -> Bool {
  (spot - spot_of(place) - canopy_offset).over(canopy_radii).length() <= 1.0
}
