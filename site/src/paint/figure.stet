// A mouse as it's drawn, with its shadow and its pedestal.
import browser
import math { pi }
import vectors { vec2 }
import ../rules/compass { Side }
import ../rules/ice { Ice }
import ../rules/moss { Coat, tumble_angle }
import ../rules/mouse { Mouse }
import ../rules/pedestal { Pedestal, full_support }
import ./brush { Pen, Spot, depth_scale, height_scale, spot_of }
import ./fur
import ./sky { Air }

// Pedestals are drawn this much taller than they are, or their balls would hide them.
const stretch = 2.0

// Each facet of a pedestal runs clockwise from one of these sides to the next.
const facets_from_the_back: List<Side> = [
  :northwest, :north, :west, :northeast, :southwest, :east, :south, :southeast,
]

const tumble_seconds = 0.9

// A sprite gets this stale in one frame of rolling, or in this many frames of growing.
pub const noticeable_staleness = 60

// `foot` is the spot on the ice under the ball, and `height` is that of the ball's middle.
pub data Pose { foot: Spot, height: F64, radius: F64 }

pub fn Pose.center(self) -> Spot { @foot - vec2(0.0, @height * height_scale) }

pub fn resting_pose(mouse: Mouse) -> Pose {
  radius = F64(mouse.coat.radius())
  Pose {
    foot: spot_of(mouse.place()),
    height: mouse.pedestal.height() * stretch + radius * 0.8,
    radius,
  }
}

// The pose at some share of the way through a tumble. The ball tips, drops, and bounces once.
fn falling_pose(from: Pose, to: Pose, share: F64) -> Pose {
  dropped = min(share / 0.55, 1.0).powi(2)
  bounce = 9.0 * (max(share - 0.55, 0.0) / 0.45 * pi).sin()
  Pose {
    foot: from.foot.mix(to.foot, eased(share)),
    height: from.height + (to.height - from.height) * dropped + bounce,
    radius: to.radius,
  }
}

fn eased(share: F64) -> F64 { share * share * (3.0 - 2.0 * share) }

// In the rules a tumble takes no time, and a Figure plays it out afterward. `progress` goes from 0
// to 1 as the ball rolls, and on to 2 as it sinks, if it has rolled into a crack.
pub type Figure {
  sprite: Pen,
  painted: Coat,
  pub readonly staleness: Int = 0,
  tumbles_seen: Int,
  fell_from: Pose,
  progress: F64,
  is_lost: Bool,
  pub readonly pose: Pose,
}

// A piece that has just broken off rolls out from its parent's pose.
pub fn Figure.new(mouse: Mouse, parent: Pose?) -> Figure {
  var figure = Figure {
    sprite: fur.new_sprite(),
    painted: mouse.coat,
    tumbles_seen: mouse.trail.size,
    fell_from: parent else resting_pose(mouse),
    progress: if parent is none { 2.0 } else { 0.0 },
    is_lost: mouse.is_lost,
    pose: resting_pose(mouse),
  }

  figure.refresh(mouse)
  figure
}

pub fn Figure.follow(edit self, mouse: Mouse, seconds: F64) {
  if mouse.trail.size != @tumbles_seen {
    (@tumbles_seen, @fell_from, @progress) = (mouse.trail.size, @pose, 0.0)
  }

  was_rolling = @progress < 1.0
  @progress = min(@progress + seconds / tumble_seconds, 2.0)
  @is_lost = mouse.is_lost
  @pose = falling_pose(@fell_from, resting_pose(mouse), @rolled())
  @pose.height *= 1.0 - 1.5 * @sunk()
  if was_rolling {
    @staleness += noticeable_staleness
  } else if @painted != mouse.coat {
    @staleness += 1
  }
}

fn Figure.rolled(self) -> F64 { min(@progress, 1.0) }

fn Figure.sunk(self) -> F64 {
  if @is_lost { max(@progress - 1.0, 0.0) } else { 0.0 }
}

pub fn Figure.is_at_rest(self) -> Bool { @progress >= 1.0 and not @is_lost }
pub fn Figure.is_gone(self) -> Bool { @sunk() == 1.0 }

pub fn Figure.refresh(edit self, mouse: Mouse) {
  (@painted, @staleness) = (mouse.coat, 0)
  side = mouse.trail.last()?.side else Side.south
  fur.repaint(@sprite, mouse.coat, side, (eased(@rolled()) - 1.0) * tumble_angle)
}

pub fn Figure.paint_shadow(self, pen: Pen, air: Air) {
  cast = brush.flat(air.sun.xy() * (-@pose.height * 0.75))
  for (spot, strength) in [(@pose.foot + cast, air.sunshine()), (@pose.foot, 0.8)] {
    opacity = 0.28 * strength * (1.0 - @sunk())
    brush.glow(pen, spot, @pose.radius * 1.2, "30 72 124", opacity, squash: depth_scale, core: 0.5)
  }
}

pub fn Figure.paint(self, pen: Pen, mouse: Mouse, ice: Ice, air: Air) {
  if not @is_lost {
    paint_pedestal(pen, spot_of(mouse.place()), @pose.radius, mouse.pedestal, air)
  }

  scale = 1.0 - 0.8 * @sunk()
  sunny_side = @pose.center() + brush.project(air.sun) * (@pose.radius * 0.42 * scale)
  pen.save()
  pen.global_alpha = 1.0 - @sunk().powi(3)

  // A dark halo sets a ball off from any that's behind it.
  brush.glow(pen, @pose.center(), @pose.radius * 1.17 * scale, "8 30 30", 0.45, core: 0.55)
  fur.stamp(pen, @sprite, @pose.center(), scale)
  if ice.shade_over(mouse.place()) is none {
    brush.glow(pen, sunny_side, @pose.radius * 0.68 * scale, "240 250 130", 0.3 * air.sunshine())
  } else {
    brush.glow(pen, @pose.center(), @pose.radius * scale, "10 28 56", 0.4, core: 0.8)
  }

  pen.restore()
}

// A column of ice that flares into the surface. It's thinnest on the sides that have the least
// support left.
fn paint_pedestal(pen: Pen, foot: Spot, radius: F64, pedestal: Pedestal, air: Air) {
  height = pedestal.height() * stretch
  rise = vec2(0.0, -(height + radius * 0.3) * height_scale)
  waists = Side.all.map(side => {
    share_left = max(F64(pedestal.support(side)), 0.0) / F64(full_support)
    foot + brush.flat(side.vector()) * (radius * (0.1 + 0.7 * share_left))
  })

  pen.save()
  pen.global_alpha *= min(height / 20.0, 1.0)
  for side in facets_from_the_back {
    next = side.turned(1)
    (left, right) = (waists[Int(side)], waists[Int(next)])
    left_toe = foot + brush.flat(side.vector()) * radius
    right_toe = foot + brush.flat(next.vector()) * radius
    brush.trace_line(pen, [right + rise, left + rise])
    pen.quadratic_curve_to(left.x, left.y, left_toe.x, left_toe.y)
    pen.line_to(right_toe.x, right_toe.y)
    pen.quadratic_curve_to(right.x, right.y, right.x, right.y + rise.y)

    lightness = 88.0 + 7.0 * (side.vector() + next.vector()).dot(air.sun.xy())
    brush.fill_blend(pen, left.mix(right, 0.5) + rise, left_toe.mix(right_toe, 0.5), [
      "hsl(203 62% {lightness - 34.0}%)",
      "hsl(196 78% {lightness}%)",
      "hsl(197 70% {lightness}% / 0.7)",
    ])
    brush.stroke(pen, "#ffffff38", 0.8)
  }

  pen.restore()
}
