// Paints a coat of moss as hundreds of tufts. Each takes its height and its color from the patches
// around it, so a ball's shape and its brown spots are those of the rules.
import browser
import math { pi, tau }
import random
import vectors { Vec3, vec2 }
import ../rules/compass { Side }
import ../rules/moss { Coat, first_facings, fully_green, patch_count }
import ./brush { Pen, Spot, between, toward_viewer }

// A sprite is this many units of the scene across, which fits the largest ball.
pub const sprite_size = 220.0
const pixels_per_unit = 1.8

const tuft_count = 760
const star: List<Spot> = brush.star(6, 1.2, 0.3)

// `facing` is for a ball that has never rolled. `shares` says how much of it belongs to each patch.
data Tuft { facing: Vec3<F64>, shares: List<F64>, height: F64, tone: F64, twist: Spot }

const tufts: List<Tuft> = spread_tufts()

// A spiral that turns by the golden angle covers a ball evenly.
fn spread_tufts() -> List<Tuft> {
  var rng = random.new(3), spread = List<Tuft>()
  for i in 0..tuft_count {
    z = 1.0 - (2.0 * F64(i) + 1.0) / F64(tuft_count)
    angle = F64(i) * pi * (3.0 - 5.0.sqrt()) + between(edit rng, -0.07, 0.07)
    facing = Vec3.of(brush.heading(angle) * (1.0 - z * z).sqrt(), z)
    pulls = first_facings.map(patch => max(patch.dot(facing) - 0.35, 0.0).powi(2))
    lump =
      (5.0 * facing.x + 1.0).sin() * (6.0 * facing.y).sin() + 0.5 * (7.0 * z + 4.0 * facing.x).sin()
    spread.push(Tuft {
      facing,
      shares: pulls.map(pull => pull / pulls.sum()),
      height: between(edit rng, 0.85, 0.93) + 0.035 * lump,
      tone: between(edit rng, -0.8, 0.8) + lump,
      twist: brush.heading(between(edit rng, 0.0, tau)),
    })
  }

  spread
}

// How far a patch reaches from the middle of its ball, in millimeters. Thick ones bulge, or a
// lopsided ball would look like a round one that had been moved aside.
pub fn reach(coat: Coat, patch: Int) -> F64 {
  thickness = F64(coat.patches[patch].weight) * F64(patch_count) / F64(max(coat.weight(), 1))
  F64(coat.radius()) * (0.65 + 0.35 * min(thickness, 1.33).powi(3))
}

// A tuft where it is now. `green` is from 0 to 1.
data Placed { facing: Vec3<F64>, reach: F64, green: F64, tone: F64, twist: Spot }

// The tufts that can be seen, from the back to the front.
fn place_tufts(coat: Coat, side: Side, angle: F64) -> List<Placed> {
  facings = coat.patches.map(patch => compass.roll(patch.facing.vector(), side, angle))
  reaches = List.filled_by(patch_count, patch => reach(coat, patch))
  var placed = List<Placed>()
  for tuft in tufts {
    var facing = Vec3<F64>.zero(), height = 0.0, green = 0.0
    for i, share in tuft.shares {
      // Any direction is a quarter of the sum of its projections on an icosahedron's corners.
      facing += facings[i] * (first_facings[i].dot(tuft.facing) / 4.0)
      height += share * reaches[i] * tuft.height
      green += share * F64(coat.patches[i].green) / F64(fully_green)
    }

    if facing.dot(toward_viewer) > -0.25 {
      placed.push(Placed { facing, reach: height, green, tone: tuft.tone, twist: tuft.twist })
    }
  }

  placed.sorted_by(tuft => tuft.facing.dot(toward_viewer) * tuft.reach)
}

pub fn new_sprite() -> Pen {
  pen = brush.spare_pen(sprite_size * pixels_per_unit, sprite_size * pixels_per_unit)
  pen.scale(pixels_per_unit, pixels_per_unit)
  pen.translate(sprite_size / 2.0, sprite_size / 2.0)
  pen
}

// Paints the coat on a sprite, rolled toward a side by an angle.
pub fn repaint(sprite: Pen, coat: Coat, side: Side, angle: F64) {
  sprite.clear_rect(-sprite_size / 2.0, -sprite_size / 2.0, sprite_size, sprite_size)
  size = F64(coat.radius()) * 0.115
  for tuft in place_tufts(coat, side, angle) { paint_tuft(sprite, tuft, size) }
}

// A dark cushion, with a star of paler leaves that lean outward.
fn paint_tuft(pen: Pen, tuft: Placed, size: F64) {
  outward = brush.project(tuft.facing)
  root = outward * tuft.reach
  brush.trace_circle(pen, root, size)
  brush.fill(pen, color(tuft, 0.72))
  pen.begin_path()
  for corner in star {
    tip = root + (corner.rotate(tuft.twist) + outward * corner.length() * 0.8) * size
    pen.line_to(tip.x, tip.y)
  }

  brush.fill(pen, color(tuft, 1.12))
}

fn color(tuft: Placed, brightness: F64) -> Text {
  daylight = 0.5 + 0.5 * tuft.facing.z
  hue = 26.0 + tuft.green * (82.0 - 26.0 * daylight) + 5.0 * tuft.tone
  lightness = (17.0 + 30.0 * daylight + 3.5 * tuft.tone + 5.0 * (1.0 - tuft.green)) * brightness
  "hsl({hue.round()} {(42.0 + 16.0 * tuft.green).round()}% {lightness.round()}%)"
}

pub fn stamp(pen: Pen, sprite: Pen, center: Spot, scale: F64) {
  size = sprite_size * scale
  corner = center - vec2(size, size) / 2.0
  pen.draw_image(sprite.canvas, corner.x, corner.y, size, size)
}

test "the tufts over a thick, brown patch are tall and brown, however the ball has rolled" (
  sides: [Side; 3],
) {
  var coat = Coat(10_000)
  for side in sides { coat.tumble(side) }

  nearest = coat.patches.find_where(patch => patch.facing.vector().dot(toward_viewer) > 0.7)
    else panic("some patch faces the viewer")
  coat.patches[nearest].green = 0
  coat.patches[nearest].weight = 20_000
  for tuft in place_tufts(coat, :north, 0.0) {
    closeness = tuft.facing.dot(coat.patches[nearest].facing.vector())
    if closeness > 0.97 { expect tuft.green < 0.4 and tuft.reach > 52.0 }
    if closeness < 0.3 { expect tuft.green > 0.99 and tuft.reach < 48.0 }
  }
}
