// Mice, ice and glaciers that are made to order, for any test.
import json
import vectors { Vec3 }
import ../rules/compass { Direction, Side }
import ../rules/contest { Contest }
import ../rules/crack { Crack, HalfLength }
import ../rules/field { Point }
import ../rules/glacier { Glacier }
import ../rules/herd { Herd }
import ../rules/ice { Ice }
import ../rules/moss { Coat }
import ../rules/mouse { Mouse }
import ../rules/pedestal { Pedestal }
import ../rules/stream { Stream }
import ../rules/weather

// At 126 g a mouse is 10 cm across, and rolls 8 cm.
pub fn mouse_at(
  name: Str,
  x: Int,
  y: Int,
  weak: Side = :south,
  support: Int = 10_000,
  grams: u16 = 126,
) -> Mouse {
  Mouse(name, 0, Point { x, y }, Coat(Int(grams) * 1000 / 12), worn_pedestal(weak, support))
}

// The other sides are whole. With no support on this one, a mouse falls that way in its next hour.
pub fn worn_pedestal(weak: Side, support: Int) -> Pedestal {
  var pedestal = Pedestal {}
  pedestal.supports[Int(weak)] = support
  pedestal
}

// A mouse at y = 400 with just these figures. Its first patch is the thinnest, and its second the
// thickest.
pub fn mouse_with(
  name: Str,
  x: Int,
  round: Int = 80,
  milligrams: Int = 126_000,
  green: Int = 100,
) -> Mouse {
  thickest = milligrams * 100 / (1080 + round)
  thinnest = (thickest * round).ceil_div(100)
  rest = milligrams - thickest - thinnest
  var coat = Coat(rest / 10)
  (coat.patches[0].weight, coat.patches[1].weight) = (thinnest, thickest)
  coat.patches[2].weight += rest % 10
  for edit patch in coat.patches { patch.green = green * 10 }

  expect (coat.roundness(), coat.weight(), coat.percent_green()) == (round, milligrams, green)
  Mouse(name, 0, Point { x, y: 400 }, coat)
}

// A mouse at (800, 400), whose thinnest patch faces this side, level with the horizon.
pub fn thin_toward(side: Side) -> Mouse {
  var coat = Coat(11_000)
  coat.patches[5].weight = 5000
  coat.patches[5].facing = Direction.along(Vec3.of(side.vector(), 0.0))
  Mouse("Pip", 0, Point { x: 800, y: 400 }, coat)
}

// The same mouse, after it has tumbled once in each of these hours, toward these sides.
pub fn after_tumbles(take mouse: Mouse, tumbles: [(Int, Side)]) -> Mouse {
  ice = crack_to_the_south()
  for (hour, side) in tumbles {
    var now = mouse.conditions(hour, weather.at(8, hour), ice, [])
    now.melt[Int(side)] = 9000
    expect mouse.pass_hour(now, ice, [])
  }

  mouse
}

// It takes up a name and a place in the herd, but next to no room.
pub fn tiny_mouse(name: Str) -> Mouse { Mouse(name, 0, Point { x: 100, y: 100 }, Coat(100)) }

// It weighs 240 g, and has landed here in hour 5, so it's due to split.
pub fn just_landed(name: Str, x: Int, y: Int) -> Mouse {
  var herd = Herd([mouse_at(name, x, y - 100, support: 0, grams: 240)])
  herd.pass_hour(5, weather.at(1, 5), bare_ice())
  herd.mice[0]
}

// This is hour 5 of seed 1, with its splits.
pub fn herd_after_an_hour(mice: [Mouse], ice: Ice = bare_ice()) -> Herd {
  var herd = Herd(mice)
  herd.pass_hour(5, weather.at(1, 5), ice)
  herd.split_the_heavy(5, ice, 1)
  herd
}

// Its stream runs straight down x = 200.
pub fn bare_ice() -> Ice { Ice(Stream(200, 0.0)) }

// It runs from west to east, and this is its middle.
pub fn crack_at(x: Int, y: Int, half_length: HalfLength) -> Crack {
  Crack { middle: Point { x, y }, half_length, slant: 0 }
}

pub fn ice_with(cracks: [Crack]) -> Ice {
  var ice = bare_ice()
  for crack in cracks { ice.open_crack(crack) }

  ice
}

fn crack_to_the_south() -> Ice { ice_with([crack_at(800, 900, 150)]) }

// This crack's tip is in the way of a roll east from (800, 400), and of no other.
pub fn tip_to_the_east() -> Ice { ice_with([crack_at(960, 400, 100)]) }

// Every roll from (800, 400) ends in one of these.
pub fn cracks_all_round() -> Ice {
  ice_with([(800, 340), (800, 450), (960, 400), (640, 400)].map(((x, y)) => crack_at(x, y, 110)))
}

// Unless it's told otherwise, a crack is at (800, 900), and the first wind is from the north.
pub fn glacier_with(
  mice: [Mouse],
  hour: Int = 0,
  ice: Ice = crack_to_the_south(),
  seed: u32 = 8,
) -> Glacier {
  fields = json.fill(
    `{"seed": ?, "summer": ?, "hour": ?, "herd": ?, "ice": ?}`,
    seed,
    hour / 576 + 1,
    hour,
    Herd(mice),
    ice,
  )
  json.decode<Glacier>(fields)
}

// A whole game, left alone until an hour.
pub fn untended(seed: u32, hour: Int) -> Contest {
  var contest = Contest.begin(Glacier(seed))
  for _ in 0..hour {
    contest.thaw()
    contest.pass_hour()
  }

  contest
}

// The same glacier with another name in place of one, even if no keeper could choose it.
pub fn renamed(glacier: Glacier, from: Str, to: Str) -> Glacier {
  json.decode<Glacier>(json.encode(glacier).replace(json.encode(from), json.encode(to)))
}
