import ../helpers/samples { bare_ice, crack_at, ice_with, mouse_at }
import ./compass { Direction }

fn melting(side: Side, amount: u16) -> Conditions {
  var melt: Melt = [0; 8]
  melt[Int(side)] = amount
  dark = Light { from: Direction { x: 0, y: 0, z: 10_000 }, strength: 0 }
  Conditions { hour: 9, light: dark, is_wet: false, melt }
}

// At 126 g, it needs 2,630 from each side.
test "a mouse sits still until its pedestal fails, and then rolls onto flat ice" {
  var mouse = mouse_at("Pip", 800, 600)
  expect not mouse.pass_hour(melting(:west, 7370), bare_ice(), [mouse.disc()])
  expect mouse.pass_hour(melting(:west, 1), bare_ice(), [mouse.disc()])
  expect mouse.trail == [Tumble { hour: 9, side: :west, to: Point { x: 720, y: 600 } }]
  expect mouse.pedestal.height() == 0.0
}

test "a tumble turns the moss the way that the mouse goes" (side: Side) {
  var mouse = mouse_at("Pip", 800, 600)
  top = mouse.coat.patches.find_where(patch => patch.facing.z > 8000) else panic("it has one")
  expect mouse.pass_hour(melting(side, 9000), bare_ice(), [])
  expect mouse.coat.patches[top].facing.vector().xy().dot(side.vector()) > 0.7
}

test "the distance is along the trail, and not from end to end" {
  var mouse = mouse_at("Pip", 800, 600)
  for side in [Side.east, Side.south, Side.west] {
    expect mouse.pass_hour(melting(side, 9000), bare_ice(), [])
  }

  expect mouse.distance_traveled() == 240.0
}

test "a long trail has every tumble, in order" {
  var mouse = mouse_at("Pip", 100, 600)
  for hour in 0..15 {
    expect mouse.pass_hour(Conditions { ..melting(:east, 9000), hour }, bare_ice(), [])
  }

  expect mouse.trail.map(tumble => (tumble.hour, tumble.to.x))
    == List.filled_by(15, hour => (Int(hour), 180 + 80 * hour))
}

test "the snowbank stops a roll" {
  var mouse = mouse_at("Pip", 85, 600)
  expect mouse.pass_hour(melting(:west, 9000), bare_ice(), [])
  expect mouse.place() == Point { x: 55, y: 600 }
}

test "a neighbor stops a roll" {
  var mouse = mouse_at("Pip", 800, 600)
  expect mouse.pass_hour(melting(:east, 9000), bare_ice(), [mouse_at("Tuft", 930, 600).disc()])
  expect mouse.place() == Point { x: 830, y: 600 }
}

test "a mouse with a neighbor right beside it turns over where it is" {
  var mouse = mouse_at("Pip", 800, 600)
  top = mouse.coat.patches.find_where(patch => patch.facing.z > 8000) else panic("it has one")
  expect mouse.pass_hour(melting(:east, 9000), bare_ice(), [mouse_at("Tuft", 900, 600).disc()])
  expect mouse.trail == [Tumble { hour: 9, side: :east, to: Point { x: 800, y: 600 } }]
  expect mouse.coat.patches[top].facing.x > 7000
  expect (mouse.tumbles_before(9), mouse.tumbles_before(10)) == (0, 1)
}

test "a mouse is wet where it lies now, and anywhere in drizzle" {
  var mouse = mouse_at("Pip", 330, 600)
  clear = weather.at(1, 0)
  expect not mouse.conditions(0, clear, bare_ice(), []).is_wet
  expect mouse.conditions(0, Weather { ..clear, sky: :drizzle }, bare_ice(), []).is_wet
  expect mouse.pass_hour(melting(:west, 9000), bare_ice(), [])
  expect mouse.conditions(0, clear, bare_ice(), []).is_wet
}

test "a mouse can't roll over a crack, even near its narrow end" {
  ice = ice_with([crack_at(890, 640, 100)])
  var mouse = mouse_at("Pip", 800, 600)
  expect mouse.pass_hour(melting(:south, 9000), ice, [])
  expect mouse.is_lost and mouse.place() == Point { x: 800, y: 634 }
}

test "a mouse falls into a crack that's narrower than one step of its roll" {
  // Where the mouse meets it, this is open from y = 643 to y = 647.
  ice = ice_with([crack_at(896, 642, 100)])
  var mouse = mouse_at("Pip", 800, 600)
  expect mouse.pass_hour(melting(:south, 9000), ice, [])
  expect mouse.is_lost and mouse.place() == Point { x: 800, y: 643 }
}
