import ../helpers/samples { bare_ice, crack_at, ice_with }
import ./compass { Direction }

const middle = Point { x: 800, y: 600 }
const ball = Disc { center: middle, radius: 50 }
const noon = Weather { sun: Direction { x: 0, y: 0, z: 10_000 }, sky: :clear, wind: :north }

fn fastest(melt: Melt) -> Side? { Side.all.max_by(side => melt[Int(side)]) }

test "bare ice melts fastest on the windward side" (wind: Side) {
  expect fastest(bare_ice().melt_around(ball, [], Weather { ..noon, wind })) == wind
}

test "the sun melts the sides that are turned to it, and less under a dull sky" {
  southeast = Weather { ..noon, sun: Direction { x: 4800, y: 3600, z: 8000 } }
  expect bare_ice().melt_around(ball, [], southeast) == [87, 82, 83, 76, 64, 60, 71, 82]
  expect bare_ice().melt_around(ball, [], Weather { ..southeast, sky: :drizzle })
    == [72, 67, 63, 55, 46, 45, 56, 67]
}

test "cloud and drizzle dim the light" {
  expect Sky.all.map(sky => bare_ice().light_at(middle, Weather { ..noon, sky }).strength)
    == [100, 75, 60]
}

// Bare ice melts by 80 on the east side, 2 cm out from the ball.
test "dust melts less as it wears away, and a heap of it has a limit" {
  radius = each(50, 80)
  (large, foot) = (Disc { center: middle, radius }, Point { x: 820 + radius, y: 600 })
  var ice = bare_ice()
  ice.sprinkle(foot)
  expect ice.melt_around(large, [], noon)[2] == 80 + 192
  for hour in 0..48 { ice.pass_hour(hour, :clear) }

  expect ice.melt_around(large, [], noon)[2] == 80 + 96
  for _ in 0..10 { ice.sprinkle(foot) }

  expect ice.melt_around(large, [], noon)[2] == 80 + 500
}

// The ball's east foot is at x = 870, where bare ice melts by 80.
test "water adds up to 100 to the melt, and less away from its channel" {
  (x, melt) = each((870, 80 + 100), (887, 80 + 80), (955, 80))
  expect Ice(Stream(x, 0.0)).melt_around(ball, [], noon)[2] == melt
}

test "a new crack swallows the stream, and so does an old one that it's led into" {
  var ice = bare_ice()
  below = Point { x: 200, y: 1100 }
  ice.open_crack(crack_at(200, 400, 100))
  expect not ice.is_wet_at(below, :clear)
  ice.guide_water(Point { x: 450, y: 400 })
  expect ice.is_wet_at(below, :clear)
  ice.guide_water(Point { x: 200, y: 400 })
  expect not ice.is_wet_at(below, :clear)
}

test "a pinch of dust outdoes any wind" (side: Side, wind: Side) {
  var ice = bare_ice()
  ice.sprinkle(middle.toward(side, 8))
  expect fastest(ice.melt_around(ball, [], Weather { ..noon, wind })) == side
}

test "water undercuts the side that it runs past, and wets the moss" {
  var ice = bare_ice()
  expect not ice.is_wet_at(middle, :clear) and ice.is_wet_at(middle, :drizzle)
  ice.guide_water(middle.toward(:west, 7))
  expect fastest(ice.melt_around(ball, [], noon)) == :west and ice.is_wet_at(middle, :clear)
}

test "a shade, a neighbor and the snowbank each cut a side's melt to a quarter" {
  var ice = bare_ice()
  north = middle.toward(:north, 11)
  expect ice.melt_around(ball, [], noon)[0] == 96
  expect ice.melt_around(ball, [Disc { center: north, radius: 50 }], noon)[0] == 24
  expect ice.melt_around(Disc { center: Point { x: 800, y: 100 }, radius: 50 }, [], noon)[0] == 24
  ice.toggle_shade(north)
  expect ice.melt_around(ball, [], noon)[0] == 24
  expect (ice.light_at(north, noon).strength, ice.light_at(middle, noon).strength) == (0, 100)
}

test "there are three shades, and lifting one frees it" {
  var ice = bare_ice()
  for x in [300, 600, 900] { ice.toggle_shade(Point { x, y: 300 }) }

  expect ice.toggle_shade(middle) fails Refusal.no_shade
  ice.toggle_shade(Point { x: 640, y: 310 })
  ice.toggle_shade(middle)
  expect ice.shades.map(shade => shade.x) == [300, 900, 800]
}

test "the pouch runs out, and gains three pinches a day" {
  var ice = bare_ice()
  for _ in 0..10 { ice.sprinkle(middle) }

  expect ice.sprinkle(middle) fails Refusal.no_dust
  for hour in 0..24 { ice.pass_hour(hour, :clear) }

  expect ice.pinches == 3
}

test "dust lasts four days, or two in drizzle" {
  (sky, hours) = each((Sky.clear, 96), (Sky.drizzle, 48))
  var ice = bare_ice()
  ice.sprinkle(middle)
  for hour in 1..=hours {
    expect ice.dust.size == 1
    ice.pass_hour(hour, sky)
  }

  expect ice.dust.is_empty()
}

test "nothing can be put on the snow or over a crack" {
  var ice = ice_with([crack_at(800, 600, 100)])
  expect ice.sprinkle(middle) fails Refusal.over_crack
  expect ice.toggle_shade(Point { x: 10, y: 600 }) fails Refusal.on_snow
}
