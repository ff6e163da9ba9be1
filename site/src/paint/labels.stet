// Finds places for the names and the arrows, so that even in a crowd it's plain whose each is.
import math { tau }
import vectors { vec2 }
import ../rules/compass { Side }
import ../rules/forecast { Outlook }
import ../rules/mouse { Mouse }
import ./area { Area }
import ./brush { Spot, scene_height, scene_width }
import ./figure { Pose, resting_pose }
import ./plate

// An arrow reaches this far from its middle.
const arrow_reach = 18.0

// A name tries these gaps from its ball in turn, and at each these twelfths of a turn from the top.
const gaps = [8.0, 40.0, 80.0, 130.0, 190.0, 260.0, 340.0, 430.0]
const twelfths = [0, 1, -1, 2, -2, 3, -3, 4, -4, 5, -5, 6]

// `name` and `arrow` are middles. A line joins the name to `pin`, which is on the mouse's own moss.
// All are for a ball that's at rest, with its middle at `ball`.
pub data Label { id: Int, ball: Spot, name: Spot, pin: Spot, arrow: Spot? }

pub fn Label.moved_to(self, ball: Spot) -> Label {
  shift = ball - @ball
  Label {
    id: @id,
    ball,
    name: @name + shift,
    pin: @pin + shift,
    arrow: @arrow.map(at => at + shift),
  }
}

fn ball_of(pose: Pose) -> Area { Area { center: pose.center(), radius: pose.radius } }

fn pedestal_of(pose: Pose) -> Area {
  Area { center: pose.foot.mix(pose.center(), 0.25), radius: pose.radius * 0.7 }
}

// How far a spot is from the nearest of these mice, or from its pedestal.
fn clearance(center: Spot, poses: [Pose]) -> F64 {
  spot = Area { center }
  var nearest = scene_width
  for pose in poses {
    nearest = min(nearest, min(spot.gap_to(ball_of(pose)), spot.gap_to(pedestal_of(pose))))
  }

  nearest
}

// There's a label for each mouse on the ice, from the back to the front.
pub fn lay_out(mice: [Mouse], outlooks: [Outlook], name_size: F64) -> List<Label> {
  ids = List
    .filled_by(mice.size, id => Int(id))
    .filter(id => not mice[id].is_lost)
    .sorted_by(id => mice[id].place().y)
  poses = ids.map(id => resting_pose(mice[id]))
  arrows = List.filled_by(
    ids.size,
    turn => outlooks[ids[turn]].tumbles.first().map(next => place_arrow(poses, turn, next.side)),
  )

  var taken = poses.map(ball_of), names = List<Area>(), labels = List<Label>()
  taken.extend(arrows.filter_map(arrow => Area { center: try arrow, radius: arrow_reach }))
  for turn, id in ids {
    name = place_name(plate.room_for(mice[id].name, name_size), poses[turn], taken, names)
    pin = best_on_moss(poses, turn, 6.0, name.center)
    names.push(name)
    taken.push(name)
    taken.extend(beads(pin, name.center))
    labels.push(Label {
      id,
      ball: poses[turn].center(),
      name: name.center,
      pin,
      arrow: arrows[turn],
    })
  }

  labels
}

// These stand for a line, which mustn't seem to lead to a name that it only passes under.
fn beads(from: Spot, to: Spot) -> List<Area> {
  [0.2, 0.4, 0.6, 0.8].map(share => Area { center: from.mix(to, share), radius: 4.0 })
}

// An arrow lies on the ice ahead of its mouse. If another mouse is near there, it goes on its own.
fn place_arrow(poses: [Pose], turn: Int, side: Side) -> Spot {
  pose = poses[turn]
  ahead = pose.foot + brush.flat(side.vector()) * (pose.radius + 24.0)
  room = min(clearance(ahead, poses[..turn]), clearance(ahead, poses[turn + 1..]))
  if room >= 2.0 * arrow_reach {
    ahead
  } else {
    best_on_moss(poses, turn, arrow_reach, pose.center())
  }
}

// A spot on a ball that those in front leave clear by a margin, and is nearest to the one that's
// wished for. If there's none, it's the spot that they hide least.
fn best_on_moss(poses: [Pose], turn: Int, margin: F64, wish: Spot) -> Spot {
  pose = poses[turn]
  in_front =
    poses[turn + 1..].filter(other => clearance(pose.center(), [other]) < pose.radius + margin)
  var spots: List<Spot> = [pose.center()]
  for share in [0.4, 0.8] {
    for twelfth in twelfths {
      spots.push(pose.center() + bearing(twelfth) * (pose.radius * share))
    }
  }

  spots.min_by(spot => (-min(clearance(spot, in_front), margin), (spot - wish).length()))
    else panic("a ball has a middle")
}

fn bearing(twelfth: Int) -> Spot { brush.heading(F64(twelfth - 3) * tau / 12.0) }

// The first place round a ball where its name covers nothing, or else where it covers least.
fn place_name(room: Area, pose: Pose, taken: [Area], names: [Area]) -> Area {
  corner = vec2(room.stretch + room.radius, room.radius)
  var best = room, least = F64.infinity()
  for gap in gaps {
    for twelfth in twelfths {
      way = bearing(twelfth)
      wish = pose.center() + way * (pose.radius + gap) + way.times(corner)
      name = Area { ..room, center: wish.max(corner).min(vec2(scene_width, scene_height) - corner) }
      var covered = name.overlap_with(taken, least)
      if covered >= least { continue }
      for bead in beads(pose.center(), name.center) { covered += bead.overlap_with(names, least) }

      if covered == 0.0 { return name }
      if covered < least { (best, least) = (name, covered) }
    }
  }

  best
}
