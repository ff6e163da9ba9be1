// The surface of the glacier, with all that the keeper has put on it, and how fast it melts.
import json { Json }
import ./calendar { is_in_game }
import ./compass { Side, side_count }
import ./crack { Crack }
import ./field { Disc, Point, squared_gap }
import ./moss { Light }
import ./pedestal { Melt }
import ./stream { Stream }
import ./weather { Sky, Weather }

pub const pouch_size = 10
pub const dust_radius = 85
pub const dust_hours = 96
const hours_per_pinch = 8

pub const shade_count = 3
pub const shade_radius = 90

pub type Pinches = Int where 0 <= it <= pouch_size

pub data Dust { center: Point, hours_left: Int = dust_hours }
pub Dust is Json

pub type Tool = dust | shade | water
pub type Refusal = on_snow | over_crack | no_dust | no_shade

pub type Ice {
  pub readonly stream: Stream,
  pub readonly cracks: List<Crack> = [],
  pub readonly dust: List<Dust> = [],
  pub readonly shades: List<Point> = [],
  pub readonly pinches: Pinches = pouch_size,
}
  claim @shades.size <= shade_count
  claim every shade in @shades { shade.is_on_bare_ice() }
  claim every dust in @dust {
    dust.center.is_on_bare_ice() and 0 < dust.hours_left <= dust_hours
  }
  claim every crack in @cracks { crack.fits_the_field() and is_in_game(crack.opened) }
  claim every method except [open_crack] { @cracks == old @cracks }

pub Ice is Json

pub fn Ice.new(stream: Stream) -> Ice { Ice { stream } }

pub fn Ice.is_cracked_at(self, point: Point) -> Bool { @cracks.any(crack => crack.has(point)) }

pub fn Ice.shade_over(self, point: Point) -> Int? {
  @shades.find_last_where(center => Disc { center, radius: shade_radius }.has(point))
}

fn Ice.check_footing(self, point: Point) {
  if not point.is_on_bare_ice() { fail Refusal.on_snow }
  if @is_cracked_at(point) { fail Refusal.over_crack }
}

pub fn Ice.sprinkle(edit self, center: Point) {
  claim if fails { identical(self, old self) } else { @pinches == old @pinches - 1 }

  @check_footing(center)
  if @pinches == 0 { fail Refusal.no_dust }
  @pinches -= 1
  @dust.push(Dust { center })
}

// Lifts the shade that covers this point, or else sets one there.
pub fn Ice.toggle_shade(edit self, center: Point) {
  claim if fails { identical(self, old self) }

  if @shade_over(center) is some(index) {
    _ = @shades.remove(index)
    return
  }

  @check_footing(center)
  if @shades.size == shade_count { fail Refusal.no_shade }
  @shades.push(center)
}

pub fn Ice.guide_water(edit self, through: Point) {
  @stream.bend(through)
  @stream.run(@cracks)
}

pub fn Ice.tend(edit self, tool: Tool, point: Point) {
  match tool {
    :dust => @sprinkle(point)
    :shade => @toggle_shade(point)
    :water => @guide_water(point)
  }
}

pub fn Ice.open_crack(edit self, crack: Crack) {
  proved require crack.fits_the_field() and is_in_game(crack.opened)
  claim @cracks == old @cracks + [crack]

  @cracks.push(crack)
  @stream.run(@cracks)
}

// Washes some dust away, twice as fast in drizzle, and now and then adds a pinch to the pouch.
pub fn Ice.pass_hour(edit self, hour: Int, sky: Sky) {
  washed_away = if sky == :drizzle { 2 } else { 1 }
  @dust.retain(dust => dust.hours_left > washed_away)
  for edit dust in @dust { dust.hours_left -= washed_away }

  if (hour + 1) % hours_per_pinch == 0 { @pinches = min(@pinches + 1, pouch_size) }
}

// The snow takes the dust, and the keeper takes the shades home.
pub fn Ice.pass_winter(edit self) {
  @dust.clear()
  @shades.clear()
  @pinches = pouch_size
}

pub fn Ice.light_at(self, point: Point, weather: Weather) -> Light {
  claim result.from == weather.sun
  claim if any shade in @shades { squared_gap(shade, point) < 90 * 90 } {
    result.strength == 0
  } else {
    result.strength >= 60
  }

  is_shaded = @shade_over(point) is not none
  Light { from: weather.sun, strength: if is_shaded { 0 } else { weather.sky.brightness } }
}

pub fn Ice.is_wet_at(self, point: Point, sky: Sky) -> Bool {
  sky == :drizzle or @stream.wetness(point) > 0
}

// What melts in an hour on each side of a ball. Its neighbors in the herd shelter the ice under
// them too, so balls that touch tend to fall apart.
pub fn Ice.melt_around(self, ball: Disc, herd: [Disc], weather: Weather) -> Melt {
  // Nothing that the keeper does can stop the melt.
  claim every amount in result { amount > 0 }

  var melt: Melt = [0; side_count]
  for side in Side.all {
    foot = ball.center.toward(side, ball.radius / 10 + 2)
    in_the_open = melt_by_weather(side, weather) + @melt_by_dust(foot) + @stream.wetness(foot)
    is_sheltered = @shade_over(foot) is not none
      or not foot.is_on_bare_ice()
      or herd.any(other => other.has(foot))
    melt[Int(side)] = u16(if is_sheltered { in_the_open / 4 } else { in_the_open })
  }

  melt
}

// The sun and the warm wind each eat most at the side that's turned to them.
fn melt_by_weather(side: Side, weather: Weather) -> Int {
  sunward = max(side.dx * weather.sun.x + side.dy * weather.sun.y, 0) / compass.unit
  windward = side.dx * weather.wind.dx + side.dy * weather.wind.dy
  35
    + (45 + 4 * sunward) * weather.sun.z.abs() / compass.unit * weather.sky.brightness / 100
    + windward / 6
}

fn Ice.melt_by_dust(self, point: Point) -> Int {
  area = dust_radius * dust_radius
  darkness = @dust.sum(dust => {
    max(area - dust.center.squared_distance(point), 0) * dust.hours_left * 2 / area
  })

  darkness.clamp(0, 500)
}
