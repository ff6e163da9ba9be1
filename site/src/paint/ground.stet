// What lies flat on the ice.
import browser
import random
import vectors { vec2 }
import ../rules/crack { Crack }
import ../rules/field { Point }
import ../rules/ice { Ice }
import ../rules/stream { Stream }
import ./brush { Pen, Spot, between, spot_of }
import ./props

pub fn paint(pen: Pen, ice: Ice, seconds: F64) {
  for dust in ice.dust { props.paint_dust(pen, dust) }

  paint_stream(pen, ice.stream, seconds)
  for shade in ice.shades { props.paint_shade(pen, shade) }

  for crack in ice.cracks { paint_crack(pen, crack) }

  if ice.stream.end < field.depth {
    paint_waterfall(pen, spot_of(ice.stream.point_at(ice.stream.end)), seconds)
  }
}

fn channel(water: Stream, end: Int) -> List<Spot> {
  var spots = List<Spot>()
  for y in 2 * stream.row_gap..end by stream.row_gap { spots.push(spot_of(water.point_at(y))) }

  spots + [spot_of(water.point_at(end))]
}

fn paint_stream(pen: Pen, water: Stream, seconds: F64) {
  // The dry bed shows below a crack that has swallowed the water.
  brush.trace_curve(pen, channel(water, field.depth))
  brush.stroke(pen, "#ffffff50", 22.0)
  brush.stroke(pen, "#5f9fc430", 13.0)

  spots = channel(water, water.end)
  brush.trace_curve(pen, spots)
  for width in [130.0, 100.0, 70.0] { brush.stroke(pen, "#3cb4dc10", width) }

  brush.stroke(pen, "#f2fcffd0", 38.0)
  for (color, width) in [("#6fd0e8", 30.0), ("#43b9de", 21.0), ("#2ea6d4", 11.0)] {
    brush.trace_curve(pen, spots)
    brush.stroke(pen, color, width)
    brush.trace_circle(pen, spots[0], 24.0 + width * 1.3, squash: 0.36)
    brush.fill(pen, color)
  }

  for (offset, speed) in [(-8.0, 52.0), (0.0, 84.0), (8.0, 63.0)] {
    brush.trace_curve(pen, spots.map(spot => spot + vec2(offset, 0.0)))
    brush.stroke_dashes(
      pen,
      "#ffffffa0",
      2.0,
      [16.0, speed * 0.6, 4.0, 31.0],
      offset: seconds * speed,
    )
  }
}

fn paint_waterfall(pen: Pen, lip: Spot, seconds: F64) {
  pen.begin_path()
  pen.rect(lip.x - 14.0, lip.y - 6.0, 28, 34)
  brush.fill_blend(pen, lip, lip + vec2(0.0, 28.0), ["#6fd0e8", "#6fd0e800"])
  for i in -2..=2 {
    top = lip + vec2(F64(i) * 5.5, -4.0)
    brush.trace_line(pen, [top, top + vec2(0.0, 24.0)])
    brush.stroke_dashes(
      pen,
      "#ffffffb0",
      2.0,
      [6.0, 9.0],
      offset: seconds * 60.0 + F64(i * i * 4 + i),
    )
  }
}

fn paint_hairline(pen: Pen, edit rng: random.Rng, from: Spot, step: Spot) {
  var spots: List<Spot> = [from]
  for i in 1..7 {
    spots.push(from + step * F64(i) + vec2(0.0, between(edit rng, -5.0, 5.0)))
  }

  brush.trace_line(pen, spots)
  brush.stroke(pen, "#f7fdffc0", 4.5)
  brush.stroke(pen, "#2f7fb5a0", 1.5)
}

fn paint_crack(pen: Pen, crack: Crack) {
  var rng = random.new(crack.middle.x), far_lip = List<Spot>(), near_lip = List<Spot>()
  for i in -14..=14 {
    x = crack.middle.x + crack.half_length * i / 14
    (north, south) = crack.lips_at(x)
    chip = 1 + (south - north) / 8
    far_lip.push(spot_of(Point { x, y: north - rng.below(chip) }))
    near_lip.push(spot_of(Point { x, y: south + rng.below(chip) }))
  }

  paint_hairline(pen, edit rng, far_lip[0], vec2(-13.0, 0.0))
  paint_hairline(pen, edit rng, far_lip[far_lip.size - 1], vec2(13.0, 0.0))
  paint_hairline(pen, edit rng, far_lip[rng.below(far_lip.size)], vec2(5.0, -5.0))
  paint_hairline(pen, edit rng, near_lip[rng.below(near_lip.size)], vec2(-5.0, 5.0))

  pen.save()
  brush.trace_line(pen, far_lip + near_lip.reversed())
  for width in [44.0, 26.0] { brush.stroke(pen, "#4a9ccb1a", width) }

  brush.stroke(pen, "#f7fdff", 7.0)
  brush.fill(pen, "#071d3a")
  pen.clip()

  // The far wall is the one that shows, and it gets bluer and darker as it goes down.
  brush.trace_line(pen, far_lip)
  for depth in reverse 1..=9 {
    brush.stroke(pen, "hsl({192 + depth * 2} 72% {74 - depth * 6}%)", F64(depth) * 8.0)
  }

  for spot in far_lip {
    brush.trace_line(pen, [spot, spot + vec2(0.0, 60.0)])
    brush.stroke(pen, "#071d3a28", between(edit rng, 1.0, 7.0))
  }

  pen.restore()
}
