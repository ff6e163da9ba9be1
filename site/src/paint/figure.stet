// A mouse as it's drawn, with its shadow and its pedestal.
import browser
import vectors { Vec2, vec2 }
import ../rules/compass { Side }
import ../rules/mouse { Mouse }
import ../rules/pedestal { Pedestal, full_support }
import ./brush { Pen, Spot, depth_scale, height_scale, spot_of }
import ./fur
import ./sky { Air }

// Pedestals are drawn this much taller than they are, or their balls would hide them.
const stretch = 2.0

// Each facet of a pedestal runs clockwise from one of these sides to the next.
const facets_from_the_back: List<Side> = [
  :northwest, :north, :west, :northeast, :southwest, :east, :south, :southeast,
]

pub type Figure { sprite: Pen }

pub fn Figure.new(mouse: Mouse) -> Figure {
  sprite = fur.new_sprite()
  fur.repaint(sprite, mouse.coat, :north, 0.0)
  Figure { sprite }
}

// `foot` is the spot on the ice under the ball, and `height` is that of the ball's middle.
pub data Pose { foot: Spot, height: F64, radius: F64 }

pub fn Pose.center(self) -> Spot { @foot - vec2(0.0, @height * height_scale) }

pub fn resting_pose(mouse: Mouse) -> Pose {
  radius = F64(mouse.coat.radius())
  Pose {
    foot: spot_of(mouse.place()),
    height: mouse.pedestal.height() * stretch + radius * 0.8,
    radius,
  }
}

pub fn Figure.paint_shadow(self, pen: Pen, mouse: Mouse, air: Air) {
  pose = resting_pose(mouse)
  cast = brush.flat(air.sun.xy() * (-pose.height * 0.75))
  brush.glow(
    pen,
    pose.foot + cast,
    pose.radius * 1.2,
    "30 72 124",
    0.3 * air.sunshine(),
    squash: depth_scale,
    core: 0.55,
  )
  brush.glow(pen, pose.foot, pose.radius * 1.15, "30 72 124", 0.3, squash: depth_scale, core: 0.3)
}

pub fn Figure.paint(self, pen: Pen, mouse: Mouse, air: Air) {
  pose = resting_pose(mouse)
  paint_pedestal(pen, pose.foot, pose.radius, mouse.pedestal, air)
  fur.stamp(pen, @sprite, pose.center())
  sunny_side = pose.center() + brush.project(air.sun) * (pose.radius * 0.42)
  brush.glow(pen, sunny_side, pose.radius * 0.68, "240 250 130", 0.3 * air.sunshine())
}

// A column of ice that flares into the surface. It's thinnest on the sides that have the least
// support left.
fn paint_pedestal(pen: Pen, foot: Spot, radius: F64, pedestal: Pedestal, air: Air) {
  height = pedestal.height() * stretch
  rise = vec2(0.0, -(height + radius * 0.3) * height_scale)
  waists = Side.all.map(side => {
    share_left = max(F64(pedestal.support(side)), 0.0) / F64(full_support)
    foot + brush.flat(side.vector()) * (radius * (0.1 + 0.7 * share_left))
  })

  pen.save()
  pen.global_alpha *= min(height / 20.0, 1.0)
  for side in facets_from_the_back {
    next = side.turned(1)
    (left, right) = (waists[Int(side)], waists[Int(next)])
    left_toe = foot + brush.flat(side.vector()) * radius
    right_toe = foot + brush.flat(next.vector()) * radius
    brush.trace_line(pen, [right + rise, left + rise])
    pen.quadratic_curve_to(left.x, left.y, left_toe.x, left_toe.y)
    pen.line_to(right_toe.x, right_toe.y)
    pen.quadratic_curve_to(right.x, right.y, right.x, right.y + rise.y)

    lightness = 88.0 + 7.0 * (side.vector() + next.vector()).dot(air.sun.xy())
    brush.fill_blend(pen, left.mix(right, 0.5) + rise, left_toe.mix(right_toe, 0.5), [
      "hsl(203 62% {lightness - 34.0}%)",
      "hsl(196 78% {lightness}%)",
      "hsl(197 70% {lightness}% / 0.7)",
    ])
    brush.stroke(pen, "#ffffff38", 0.8)
  }

  pen.restore()
}
