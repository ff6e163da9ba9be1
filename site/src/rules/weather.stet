// The sun, the sky and the wind. They follow from a glacier's seed, so they can be foreseen.
import math { tau }
import random
import vectors { Vec3, vec3 }
import ./calendar { hours_per_day }
import ./compass { Direction, Side, side_count }
import ./moss { Percent }

const hours_per_sky = 2 * hours_per_day
const hours_per_wind = 8 * hours_per_day

pub table Sky | brightness: Percent {
  clear       | 100
  cloudy      | 75
  drizzle     | 60
}

// `wind` is the side that the wind comes from.
pub data Weather { sun: Direction, sky: Sky, wind: Side }

pub fn at(seed: u32, hour: Int) -> Weather {
  Weather {
    sun: Direction.along(sun_at(F64(hour))),
    sky: sky_at(seed, hour),
    wind: wind_at(seed, hour),
  }
}

// This far north the summer sun never sets. Each day it starts in the east, stands high in the
// south, and skims the northern mountains at midnight.
pub fn sun_at(hour: F64) -> Vec3<F64> {
  bearing = hour / F64(hours_per_day) * tau
  elevation = (38.0 + 20.0 * bearing.sin()).to_radians()
  vec3(bearing.cos() * elevation.cos(), bearing.sin() * elevation.cos(), elevation.sin())
}

fn sky_at(seed: u32, hour: Int) -> Sky {
  // Every summer opens with a clear sky.
  if hour % calendar.hours_per_summer < hours_per_sky { return :clear }
  var rng = random.stream(seed, 2 * (hour / hours_per_sky))
  match rng.below(10) {
    0..=5 => :clear
    6..=7 => :cloudy
    else => :drizzle
  }
}

// The wind veers by about a quarter turn at a time, which leads the herd round in wide loops.
fn wind_at(seed: u32, hour: Int) -> Side {
  spell = hour / hours_per_wind
  var rng = random.stream(seed, 2 * spell + 1)
  Side.north.turned(Int(seed) % side_count + spell * 3 / 2 + rng.below(2))
}
