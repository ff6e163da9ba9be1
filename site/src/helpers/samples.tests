// Mice, ice and glaciers that are made to order, for any test.
import json
import vectors { Vec3 }
import ../rules/compass { Direction, Side }
import ../rules/contest { Contest }
import ../rules/crack { Crack }
import ../rules/field { Point }
import ../rules/glacier { Glacier }
import ../rules/herd { Herd }
import ../rules/ice { Ice }
import ../rules/moss { Coat }
import ../rules/mouse { Mouse }
import ../rules/pedestal { Pedestal }
import ../rules/stream { Stream }
import ../rules/weather

// At 126 g a mouse is 10 cm across, and rolls 8 cm.
pub fn mouse_at(
  name: Str,
  x: Int,
  y: Int,
  weak: Side = :south,
  support: Int = 10_000,
  grams: u16 = 126,
) -> Mouse {
  var pedestal = Pedestal {}
  pedestal.supports[Int(weak)] = support
  Mouse(name, 0, Point { x, y }, Coat(Int(grams) * 1000 / 12), pedestal)
}

// A mouse at y = 400 with just these figures. Its first patch is the thinnest, and its second the
// thickest.
pub fn mouse_with(
  name: Str,
  x: Int,
  round: Int = 80,
  milligrams: Int = 126_000,
  green: Int = 100,
) -> Mouse {
  thickest = milligrams * 100 / (1080 + round)
  thinnest = (thickest * round).ceil_div(100)
  rest = milligrams - thickest - thinnest
  var coat = Coat(rest / 10)
  (coat.patches[0].weight, coat.patches[1].weight) = (thinnest, thickest)
  coat.patches[2].weight += rest % 10
  for edit patch in coat.patches { patch.green = green * 10 }

  expect (coat.roundness(), coat.weight(), coat.percent_green()) == (round, milligrams, green)
  Mouse(name, 0, Point { x, y: 400 }, coat)
}

// A mouse at (800, 400), whose thinnest patch faces this side, level with the horizon.
pub fn thin_toward(side: Side) -> Mouse {
  var coat = Coat(11_000)
  coat.patches[5].weight = 5000
  coat.patches[5].facing = Direction.along(Vec3.of(side.vector(), 0.0))
  Mouse("Pip", 0, Point { x: 800, y: 400 }, coat)
}

// This crack's tip is in the way of a roll east from (800, 400), and of no other.
pub fn tip_to_the_east() -> Ice {
  var ice = Ice(Stream(200, 0.0))
  ice.open_crack(Crack { middle: Point { x: 960, y: 400 }, half_length: 100, slant: 0 })
  ice
}

// Every roll from (800, 400) ends in one of these.
pub fn cracks_all_round() -> Ice {
  var ice = Ice(Stream(200, 0.0))
  for (x, y) in [(800, 340), (800, 450), (960, 400), (640, 400)] {
    ice.open_crack(Crack { middle: Point { x, y }, half_length: 110, slant: 0 })
  }

  ice
}

// The same mouse, after it has tumbled once in each of these hours, toward these sides.
pub fn after_tumbles(take mouse: Mouse, tumbles: [(Int, Side)]) -> Mouse {
  ice = cracked_ice()
  for (hour, side) in tumbles {
    var now = mouse.conditions(hour, weather.at(8, hour), ice, [])
    now.melt[Int(side)] = 9000
    expect mouse.pass_hour(now, ice, [])
  }

  mouse
}

fn cracked_ice() -> Ice {
  var ice = Ice(Stream(200, 0.0))
  ice.open_crack(Crack { middle: Point { x: 800, y: 900 }, half_length: 150, slant: 0 })
  ice
}

// The stream runs straight down x = 200, a crack is at (800, 900), and the first wind is from the
// north.
pub fn glacier_with(
  mice: [Mouse],
  hour: Int = 0,
  ice: Ice = cracked_ice(),
  seed: u32 = 8,
) -> Glacier {
  fields = json.fill(
    `{"seed": ?, "summer": ?, "hour": ?, "herd": ?, "ice": ?}`,
    seed,
    hour / 576 + 1,
    hour,
    Herd(mice),
    ice,
  )
  json.decode<Glacier>(fields)
}

// A whole game, left alone until an hour.
pub fn untended(seed: u32, hour: Int) -> Contest {
  var contest = Contest.begin(Glacier(seed))
  for _ in 0..hour {
    contest.thaw()
    contest.pass_hour()
  }

  contest
}
