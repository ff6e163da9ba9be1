// The view of the field, and the strokes that all the pictures share.
import browser
import math { tau }
import random { Rng }
import vectors { Vec2, Vec3, vec2, vec3 }
import ../rules/field { Point }

pub type Pen = CanvasRenderingContext2D

// A place in a picture.
pub type Spot = Vec2<F64>

// The field is seen from the south and from above, so distances north and heights both look shorter
// than they are. Across, a unit of the scene is a millimeter.
pub const depth_scale = 0.72
pub const height_scale = 0.694
pub const horizon = 200.0
pub const scene_width = F64(field.width)
pub const scene_height = horizon + F64(field.depth) * depth_scale
pub const toward_viewer: Vec3<F64> = vec3(0.0, height_scale, depth_scale)

// How an offset in the world looks in the scene.
pub fn project(offset: Vec3<F64>) -> Spot {
  vec2(offset.x, offset.y * depth_scale - offset.z * height_scale)
}

pub fn flat(offset: Vec2<F64>) -> Spot { project(Vec3.of(offset, 0.0)) }

pub fn spot_of(point: Point) -> Spot { flat(point.vector()) + vec2(0.0, horizon) }

pub fn point_under(spot: Spot) -> Point {
  Point.nearest(vec2(spot.x, (spot.y - horizon) / depth_scale))
}

pub fn heading(angle: F64) -> Vec2<F64> { vec2(angle.cos(), angle.sin()) }

// The corners of a star, around the origin.
pub fn star(points: Int, outer: F64, inner: F64) -> List<Spot> {
  List.filled_by(
    2 * points,
    i => heading(F64(i) * tau / F64(2 * points)) * (if i % 2 == 0 { outer } else { inner }),
  )
}

pub fn between(edit rng: Rng, low: F64, high: F64) -> F64 { low + (high - low) * rng.float() }

// A pen on a canvas that isn't shown, for a picture that's painted once and copied often.
pub fn spare_pen(width: F64, height: F64) -> Pen {
  canvas = document.create_element("canvas")
  canvas.width = width
  canvas.height = height
  canvas.get_context("2d") else panic("a new canvas has a 2D context")
}

pub fn trace_line(pen: Pen, spots: [Spot]) {
  pen.begin_path()
  for spot in spots { pen.line_to(spot.x, spot.y) }
}

// Like `trace_line`, with the corners rounded off.
pub fn trace_curve(pen: Pen, spots: [Spot]) {
  pen.begin_path()
  for i, spot in spots {
    next = spot.mix(spots.get(i + 1) else spot, 0.5)
    pen.quadratic_curve_to(spot.x, spot.y, next.x, next.y)
  }
}

pub fn trace_circle(pen: Pen, center: Spot, radius: F64, squash: F64 = 1.0) {
  pen.begin_path()
  pen.ellipse(center.x, center.y, radius, radius * squash, 0, 0, tau)
}

pub fn fill(pen: Pen, color: Str) {
  pen.fill_style = color
  pen.fill()
}

pub fn stroke(pen: Pen, color: Str, width: F64) {
  pen.stroke_style = color
  pen.line_width = width
  pen.line_cap = :round
  pen.line_join = :round
  pen.stroke()
}

pub fn stroke_dashes(pen: Pen, color: Str, width: F64, dashes: [F64], offset: F64 = 0.0) {
  pen.save()
  pen.set_line_dash(dashes)
  pen.line_dash_offset = -offset
  stroke(pen, color, width)
  pen.restore()
}

// Fills the path with colors that are spread evenly from one spot to another.
pub fn fill_blend(pen: Pen, from: Spot, to: Spot, colors: [Str]) {
  blend = pen.create_linear_gradient(from.x, from.y, to.x, to.y)
  for i, color in colors { blend.add_color_stop(F64(i) / F64(colors.size - 1), color) }

  pen.fill_style = blend
  pen.fill()
}

// A blot with a soft edge. `rgb` is three numbers, such as "255 240 200".
pub fn glow(
  pen: Pen,
  center: Spot,
  radius: F64,
  rgb: Str,
  opacity: F64,
  squash: F64 = 1.0,
  core: F64 = 0.0,
) {
  pen.save()
  pen.translate(center.x, center.y)
  pen.scale(1, squash)
  blend = pen.create_radial_gradient(0, 0, radius * core, 0, 0, radius)
  blend.add_color_stop(0, "rgb({rgb} / {opacity})")
  blend.add_color_stop(1, "rgb({rgb} / 0)")
  pen.fill_style = blend
  pen.fill_rect(-radius, -radius, 2.0 * radius, 2.0 * radius)
  pen.restore()
}

test "a point is found again under its own spot" (x: i16, y: i16) {
  expect point_under(spot_of(Point { x, y })) == Point { x, y }
}
