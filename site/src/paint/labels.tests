import ../helpers/samples { mouse_at }
import ../rules/forecast { Forecast }
import ../rules/glacier { Glacier }
import ../rules/mouse { Tumble }
import ./plate { width_for }

fn falling(side: Side) -> Outlook {
  Outlook { tumbles: [Tumble { hour: 0, side, to: mouse_at("", 800, 400).place() }] }
}

// The mouse whose moss shows at a spot.
fn seen_at(spot: Spot, mice: [Mouse]) -> Int? {
  List
    .filled_by(mice.size, id => Int(id))
    .filter(id => {
      pose = resting_pose(mice[id])
      not mice[id].is_lost and (spot - pose.center()).length() < pose.radius
    })
    .max_by(id => (mice[id].place().y, id))
}

// Each pin is on its own mouse, each arrow is on that or the ice, and no name covers any of them.
fn expect_plain(mice: [Mouse], outlooks: [Outlook], size: F64) {
  laid_out = lay_out(mice, outlooks, size)
  expect laid_out.size == mice.count(mouse => not mouse.is_lost)
  for label in laid_out {
    expect seen_at(label.pin, mice) == label.id
    expect (label.arrow is none) == outlooks[label.id].tumbles.is_empty()
    if label.arrow is some(arrow) { expect (seen_at(arrow, mice) else label.id) == label.id }

    half = vec2(F64(mice[label.id].name.size) * 0.33, 0.5) * size
    for x in [-1.0, -0.5, 0.0, 0.5, 1.0] {
      for y in [-1.0, 0.0, 1.0] {
        spot = label.name + half.times(vec2(x, y))
        expect seen_at(spot, mice) is none
        expect 0.0 < spot.x < scene_width and 0.0 < spot.y < scene_height
        for other in laid_out.filter(other => other.id != label.id) {
          apart = (spot - other.name).abs() / size
          expect apart.x > F64(mice[other.id].name.size) * 0.33 or apart.y > 0.5
        }
      }
    }
  }
}

test "a lone mouse has its name above it, and its arrow on the ice" {
  label = lay_out([mouse_at("Pip", 800, 400)], [falling(:east)], 20.0)[0]
  expect (label.name - label.ball - vec2(0.0, -72.0)).length() < 0.1
  expect label.arrow == brush.spot_of(mouse_at("", 874, 400).place())
}

test "nine mice that touch can be told apart, on a phone and in a corner too" {
  (side, size) = (each(Side.all), each(20.0, 38.0))
  (x, y) = each((700, 500), (50, 50), (1350, 950))
  mice = List.filled_by(9, i => mouse_at("Pip {i}", x + i % 3 * 100, y + i / 3 * 100))
  expect_plain(mice, List.filled(9, falling(side)), size)
}

test "the mice of real games can be told apart on every day" {
  var glacier = Glacier(each(1, 2, 3))
  size = each(20.0, 38.0)
  while glacier.season() != :over {
    glacier.thaw()
    expect_plain(glacier.herd.mice, Forecast(glacier).outlooks(glacier), size)
    for _ in 0..24 { glacier.pass_hour() }
  }
}

test "a name's room goes by how wide it looks, and not by its bytes" {
  family = "👨\u{200d}👩\u{200d}👧"
  expect width_for("Bjo\u{308}rk", 20.0) == width_for("Bjork", 20.0)
  expect width_for(family, 20.0) == width_for("Mo", 20.0)
  label = lay_out([mouse_at(family.repeat(12), 50, 400)], [falling(:east)], 38.0)[0]
  expect width_for(family.repeat(12), 38.0) / 2.0 <= label.name.x < scene_width / 2.0
}
