import ./compass { Direction }
import ./stream { Stream }

const middle = Point { x: 800, y: 600 }

// It's 50 mm in radius, so it rolls 80 mm, and it needs 2,630 from each side.
fn pip(place: Point) -> Mouse { Mouse("Pip", 0, place, Coat(10_500)) }

fn bare_ice() -> Ice { Ice(Stream(200, 0.0)) }

fn melting(side: Side, amount: u16) -> Conditions {
  var melt: Melt = [0; 8]
  melt[Int(side)] = amount
  dark = Light { from: Direction { x: 0, y: 0, z: 10_000 }, strength: 0 }
  Conditions { hour: 9, light: dark, is_wet: false, melt }
}

test "a mouse sits still until its pedestal fails, and then rolls onto flat ice" {
  var mouse = pip(middle)
  expect not mouse.pass_hour(melting(:west, 7370), bare_ice(), [mouse.disc()])
  expect mouse.pass_hour(melting(:west, 1), bare_ice(), [mouse.disc()])
  expect mouse.trail == [Tumble { hour: 9, side: :west, to: Point { x: 720, y: 600 } }]
  expect mouse.pedestal.height() == 0.0
}

test "a tumble turns the moss the way that the mouse goes" (side: Side) {
  var mouse = pip(middle)
  top = mouse.coat.patches.find_where(patch => patch.facing.z > 8000) else panic("it has one")
  expect mouse.pass_hour(melting(side, 9000), bare_ice(), [])
  expect mouse.coat.patches[top].facing.vector().xy().dot(side.vector()) > 0.7
}

test "the distance is along the trail, and not from end to end" {
  var mouse = pip(middle)
  for side in [Side.east, Side.south, Side.west] {
    expect mouse.pass_hour(melting(side, 9000), bare_ice(), [])
  }

  expect mouse.distance_traveled() == 240.0
}

test "a long trail has every tumble, in order" {
  var mouse = pip(Point { x: 100, y: 600 })
  for hour in 0..15 {
    expect mouse.pass_hour(Conditions { ..melting(:east, 9000), hour }, bare_ice(), [])
  }

  expect mouse.trail.map(tumble => (tumble.hour, tumble.to.x))
    == List.filled_by(15, hour => (Int(hour), 180 + 80 * hour))
}

test "the snowbank stops a roll" {
  var mouse = pip(Point { x: 85, y: 600 })
  expect mouse.pass_hour(melting(:west, 9000), bare_ice(), [])
  expect mouse.place() == Point { x: 55, y: 600 }
}

test "a neighbor stops a roll" {
  var mouse = pip(middle)
  expect mouse.pass_hour(melting(:east, 9000), bare_ice(), [pip(Point { x: 930, y: 600 }).disc()])
  expect mouse.place() == Point { x: 830, y: 600 }
}

test "a mouse with a neighbor right beside it turns over where it is" {
  var mouse = pip(middle)
  top = mouse.coat.patches.find_where(patch => patch.facing.z > 8000) else panic("it has one")
  expect mouse.pass_hour(melting(:east, 9000), bare_ice(), [pip(Point { x: 900, y: 600 }).disc()])
  expect mouse.trail == [Tumble { hour: 9, side: :east, to: middle }]
  expect mouse.coat.patches[top].facing.x > 7000
  expect (mouse.tumbles_before(9), mouse.tumbles_before(10)) == (0, 1)
}

test "a mouse is wet where it lies now, and anywhere in drizzle" {
  var mouse = pip(Point { x: 330, y: 600 })
  clear = weather.at(1, 0)
  expect not mouse.conditions(0, clear, bare_ice(), []).is_wet
  expect mouse.conditions(0, Weather { ..clear, sky: :drizzle }, bare_ice(), []).is_wet
  expect mouse.pass_hour(melting(:west, 9000), bare_ice(), [])
  expect mouse.conditions(0, clear, bare_ice(), []).is_wet
}

test "a mouse can't roll over a crack, even near its narrow end" {
  var ice = bare_ice()
  ice.open_crack(Crack { middle: Point { x: 890, y: 640 }, half_length: 100, slant: 0 })
  var mouse = pip(middle)
  expect mouse.pass_hour(melting(:south, 9000), ice, [])
  expect mouse.is_lost and mouse.place() == Point { x: 800, y: 634 }
}

test "a mouse falls into a crack that's narrower than one step of its roll" {
  // Where the mouse meets it, this is open from y = 643 to y = 647.
  var ice = bare_ice()
  ice.open_crack(Crack { middle: Point { x: 896, y: 642 }, half_length: 100, slant: 0 })
  var mouse = pip(middle)
  expect mouse.pass_hour(melting(:south, 9000), ice, [])
  expect mouse.is_lost and mouse.place() == Point { x: 800, y: 643 }
}
