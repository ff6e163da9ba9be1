// The northern sky, where the sun shows around midnight, and the light that it casts over the
// scene.
import browser
import random
import vectors { Vec3, vec2, vec3 }
import ../rules/weather { Sky }
import ./brush { Pen, between, horizon, scene_height, scene_width }

// The weather as it's drawn, which follows the rules' weather smoothly. `cloud` and `rain` are from
// 0 to 1, and `seconds` moves whatever drifts or flows.
pub data Air { sun: Vec3<F64>, cloud: F64 = 0.0, rain: F64 = 0.0, seconds: F64 = 0.0 }

pub fn Air.follow(edit self, hour: F64, sky: Sky, seconds: F64) {
  share = 1.0 - (-2.0 * seconds).exp()
  @sun = weather.sun_at(hour)
  @cloud += ((if sky == :clear { 0.0 } else { 1.0 }) - @cloud) * share
  @rain += ((if sky == :drizzle { 1.0 } else { 0.0 }) - @rain) * share
  @seconds += seconds
}

pub fn Air.sunshine(self) -> F64 { 1.0 - 0.6 * @cloud }

// From 0 by day to nearly 1 at midnight.
fn Air.dusk(self) -> F64 { max(-@sun.y, 0.0).powi(2) }

fn Air.color(self, day: Vec3<F64>, midnight: Vec3<F64>) -> Text {
  mixed = day.mix(midnight, @dusk()).mix(vec3(176.0, 188.0, 204.0), 0.75 * @cloud)
  "rgb({mixed.x} {mixed.y} {mixed.z})"
}

pub fn paint(pen: Pen, air: Air) {
  high = air.color(vec3(96.0, 160.0, 220.0), vec3(122.0, 142.0, 204.0))
  low = air.color(vec3(212.0, 234.0, 248.0), vec3(255.0, 206.0, 160.0))
  pen.begin_path()
  pen.rect(0, 0, scene_width, horizon)
  brush.fill_blend(pen, vec2(0.0, 0.0), vec2(0.0, horizon * 0.8), [high, low])

  if air.sun.y < 0.0 {
    sun = vec2(scene_width / 2.0 + air.sun.x * 800.0, 260.0 - air.sun.z * 600.0)
    brush.glow(pen, sun, 105.0, "255 232 180", 0.8 * air.sunshine())
    brush.glow(pen, sun, 28.0, "255 252 236", air.sunshine(), core: 0.75)
  }

  var rng = random.new(1)
  for _ in 0..16 {
    drift = between(edit rng, 0.0, 2000.0) + air.seconds * between(edit rng, 3.0, 9.0)
    spot = vec2(drift.floor_mod(2000.0) - 200.0, between(edit rng, 10.0, 110.0))
    brush.glow(
      pen,
      spot,
      between(edit rng, 90.0, 200.0),
      "255 255 255",
      0.3 + 0.3 * air.cloud,
      squash: 0.12,
    )
  }
}

// This goes over everything else.
pub fn paint_weather(pen: Pen, air: Air) {
  pen.fill_style = "rgb(255 170 120 / {0.08 * air.dusk() * air.sunshine()})"
  pen.fill_rect(0, 0, scene_width, scene_height)
  pen.fill_style = "rgb(60 80 110 / {0.07 * (air.cloud + air.rain)})"
  pen.fill_rect(0, 0, scene_width, scene_height)
  if air.rain < 0.02 { return }

  var rng = random.new(2)
  for _ in 0..120 {
    fall = between(edit rng, 0.0, scene_height) + air.seconds * between(edit rng, 400.0, 650.0)
    drop = vec2(between(edit rng, 0.0, scene_width), fall.floor_mod(scene_height))
    brush.trace_line(pen, [drop, drop + vec2(0.0, 20.0)])
    brush.stroke(pen, "rgb(255 255 255 / {0.6 * air.rain})", 1.6)
  }
}
