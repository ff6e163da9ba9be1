// The mountains, the bare ice and the snowbanks. They never change, so they're painted once.
import browser
import math { pi }
import random { Rng }
import vectors { vec2 }
import ./brush { Pen, Spot, between, depth_scale, horizon, scene_height, scene_width }

// The sky is left clear.
pub fn painted(seed: u32) -> HTMLCanvasElement {
  pen = brush.spare_pen(scene_width, scene_height)
  var rng = random.new(seed)
  paint_range(pen, edit rng, 105.0, "#93a9c6", "#e9f0f9")
  paint_range(pen, edit rng, 150.0, "#4d607c", "#f6f9fd")
  paint_ice(pen, edit rng)
  paint_grain(pen, edit rng)
  paint_snowbanks(pen, edit rng)
  pen.canvas
}

// The peaks are lowest in the middle, where the glacier comes down between them.
fn paint_range(pen: Pen, edit rng: Rng, tallest: F64, rock: Str, snow: Str) {
  var places = List.filled_by(13, i => F64(i) * scene_width / 12.0)
  rng.shuffle(edit places)
  for x in places {
    from_middle = (2.0 * x / scene_width - 1.0).abs()
    height = (tallest - (tallest - 75.0) * 1.9 * (1.0 - from_middle)) * between(edit rng, 0.75, 1.1)
    peak = vec2(x + between(edit rng, -45.0, 45.0), horizon - 12.0 - height)
    paint_mountain(pen, edit rng, peak, rock, snow)
  }

  pen.begin_path()
  pen.rect(0, horizon - 70.0, scene_width, 70)
  brush.fill_blend(pen, vec2(0.0, horizon - 70.0), vec2(0.0, horizon), ["#e6f0f800", "#e6f0f8c0"])
}

fn paint_mountain(pen: Pen, edit rng: Rng, peak: Spot, rock: Str, snow: Str) {
  height = horizon - peak.y
  (west, east) = (peak + vec2(-1.9, 1.0) * height, peak + vec2(1.9, 1.0) * height)
  pen.save()
  brush.trace_line(pen, ragged(edit rng, west, peak, 6.0) + ragged(edit rng, peak, east, 6.0))
  brush.fill(pen, rock)
  pen.clip()

  (left, right) = (peak + vec2(-1.0, 0.42) * height, peak + vec2(1.0, 0.42) * height)
  above = peak - vec2(0.0, height)
  brush.trace_line(pen, ragged(edit rng, left, right, height * 0.17) + [above])
  brush.fill(pen, snow)

  spur = ragged(edit rng, peak, peak + vec2(0.3, 1.0) * height, height * 0.06)
  brush.trace_line(pen, spur + [east + vec2(40.0, 0.0), above])
  brush.fill(pen, "#27406b30")
  pen.restore()
}

fn ragged(edit rng: Rng, from: Spot, to: Spot, roughness: F64) -> List<Spot> {
  var spots: List<Spot> = [from]
  for i in 1..14 {
    jolt = vec2(between(edit rng, -0.7, 0.7), between(edit rng, -1.0, 1.0)) * roughness
    spots.push(from.mix(to, F64(i) / 14.0) + jolt)
  }

  spots + [to]
}

fn anywhere_on_ice(edit rng: Rng) -> Spot {
  vec2(between(edit rng, 0.0, scene_width), between(edit rng, horizon + 30.0, scene_height))
}

fn paint_ice(pen: Pen, edit rng: Rng) {
  pen.save()
  pen.begin_path()
  pen.rect(0, horizon, scene_width, scene_height)
  colors = ["#d9edf6", "#bfe1ef", "#a9d5e9"]
  brush.fill_blend(pen, vec2(0.0, horizon), vec2(0.0, scene_height), colors)
  pen.clip()
  for i in 0..110 {
    tint = if i % 2 == 0 { "255 255 255" } else { "128 195 224" }
    brush.glow(
      pen,
      anywhere_on_ice(edit rng),
      between(edit rng, 70.0, 260.0),
      tint,
      0.3,
      squash: 0.4,
    )
  }

  // Old layers of snow show as bands, which bow downhill because the middle flows fastest.
  for i in 0..70 {
    y = between(edit rng, horizon - 120.0, scene_height)
    band = List.filled_by(17, step => {
      share = F64(step) / 16.0
      vec2(share * scene_width, y + 110.0 * (share * pi).sin() + between(edit rng, -7.0, 7.0))
    })

    brush.trace_curve(pen, band)
    brush.stroke(
      pen,
      if i % 2 == 0 { "#ffffff1c" } else { "#4e9cc40e" },
      between(edit rng, 1.0, 13.0),
    )
  }

  pen.restore()
}

// Sun cups, healed fractures and bubbles.
fn paint_grain(pen: Pen, edit rng: Rng) {
  for _ in 0..800 {
    (spot, radius) = (anywhere_on_ice(edit rng), between(edit rng, 8.0, 26.0))
    brush.glow(pen, spot, radius, "84 156 196", 0.1, squash: 0.5, core: 0.4)
    brush.glow(pen, spot + vec2(0.0, radius * 0.4), radius, "255 255 255", 0.25, squash: 0.35)
  }

  for _ in 0..36 {
    from = anywhere_on_ice(edit rng)
    to = from + vec2(between(edit rng, -160.0, 160.0), between(edit rng, 0.0, 50.0))
    brush.trace_line(pen, ragged(edit rng, from, to, 3.0))
    brush.stroke(pen, "#ffffff60", 1.2)
  }

  for _ in 0..2200 {
    brush.trace_circle(
      pen,
      anywhere_on_ice(edit rng),
      between(edit rng, 0.6, 2.0),
      squash: depth_scale,
    )
    brush.fill(pen, "#ffffff80")
  }
}

fn paint_snowbanks(pen: Pen, edit rng: Rng) {
  var drifts = List<(Spot, F64)>()
  for i in 0..=44 {
    share = F64(i) / 44.0
    (x, y) = (share * scene_width, horizon + 20.0 + share * (scene_height - horizon))
    for spot in [
      vec2(x, horizon + 14.0),
      vec2(x, scene_height - 8.0),
      vec2(-8.0, y),
      vec2(scene_width + 8.0, y),
    ] {
      drifts.push((spot + vec2(0.0, between(edit rng, -3.0, 3.0)), between(edit rng, 42.0, 72.0)))
    }
  }

  for (spot, radius) in drifts {
    brush.glow(pen, spot + vec2(0.0, 8.0), radius * 1.2, "104 160 200", 0.3, squash: 0.4, core: 0.6)
  }

  for (spot, radius) in drifts {
    brush.glow(pen, spot, radius, "246 250 254", 1.0, squash: 0.4, core: 0.85)
  }
}
