import json
import ./forecast { Forecast }

fn play_summer(edit glacier: Glacier, tend: fn(edit Glacier)) {
  glacier.thaw()
  while glacier.season() == :summer {
    tend(edit glacier)
    glacier.pass_hour()
  }
}

// Twice a day, sprinkles dust behind any mouse whose next tumble would be its last.
fn keep_from_cracks(edit glacier: Glacier) {
  if glacier.hour % 12 != 0 { return }
  for id, outlook in Forecast(glacier).outlooks(glacier) {
    if not outlook.is_doomed or outlook.tumbles.size > 1 { continue }
    behind = glacier.herd.mice[id].place().toward(outlook.tumbles[0].side.turned(4), 8)
    glacier.ice.sprinkle(behind) catch _ { continue }
  }
}

test "every glacier begins with six mice apart, and three cracks well clear of them" (seed: u32) {
  glacier = Glacier(seed)
  expect (glacier.herd.count_on_ice(), glacier.ice.cracks.size) == (6, 3)
  for mouse in glacier.herd.mice {
    expect glacier.herd.mice.count(other => other.disc().overlaps(mouse.disc())) == 1
    expect not glacier.ice.cracks.any(crack => crack.is_within(130, mouse.place()))
    expect mouse.pedestal.gives_way(mouse.coat.weight()) is none
  }
}

test "winter stops the clock, clears the ice and opens a crack" {
  var glacier = Glacier(1)
  glacier.ice.toggle_shade(Point { x: 100, y: 100 })
  play_summer(edit glacier, _ => {})
  glacier.ice.sprinkle(Point { x: 100, y: 100 })
  glacier.pass_hour()
  expect (glacier.season(), glacier.hour, glacier.shown_hour()) == (:winter, 576, 575)
  glacier.thaw()
  glacier.thaw()
  expect (glacier.season(), glacier.summer, glacier.ice.cracks.size) == (:summer, 2, 4)
  expect glacier.ice.shades.is_empty() and glacier.ice.dust.is_empty() and glacier.ice.pinches == 10
}

test "the tools do nothing in winter" {
  var glacier = Glacier(1)
  play_summer(edit glacier, _ => {})
  before = copy glacier
  for tool in Tool.all { glacier.tend(tool, Point { x: 100, y: 100 }) }

  expect glacier == before
}

test "a winter's crack opens under no part of any mouse" (seed: u32) {
  var glacier = Glacier { ..Glacier(seed), hour: hours_per_summer }
  glacier.thaw()
  for crack in glacier.ice.cracks[3..] {
    expect crack.opened == 576
    expect not glacier.ice.cracks[..3].any(other => other.has(crack.middle) or other.crowds(crack))
    for mouse in glacier.herd.mice {
      expect Side.all.all(
        side => [0, 3, 7].all(steps => not crack.has(mouse.place().toward(side, steps)))
      )
    }
  }
}

test "the glacier's hours wear the dust away by the day's own sky, and fill the pouch" {
  start = List
      .filled_by(10, spell => 48 * spell)
      .first_where(hour => weather.at(7, hour).sky == :drizzle)
    else panic("it rains in that summer")
  var glacier = Glacier { ..Glacier(7), hour: start }
  glacier.tend(:dust, Point { x: 100, y: 100 })
  for _ in 0..8 { glacier.pass_hour() }

  expect (glacier.ice.dust[0].hours_left, glacier.ice.pinches) == (96 - 16, 10)
}

test "a forecast sees through the winter, and can be kept up an hour at a time" {
  seed: u32 = each(1, 2, 3)
  var glacier = Glacier(seed)
  for _ in 0..hours_per_summer - 10 { glacier.pass_hour() }

  (before, outlooks) = (copy glacier.herd.mice, Forecast(glacier).outlooks(glacier))
  var kept_up = Forecast(glacier)
  for _ in 0..144 {
    glacier.thaw()
    glacier.pass_hour()
    kept_up.pass_hour()
  }

  expect glacier.summer == 2 and kept_up.outlooks(glacier) == Forecast(glacier).outlooks(glacier)
  for id, outlook in outlooks {
    expect glacier.herd.mice[id].trail == before[id].trail + outlook.tumbles
  }
}

test "a save is refused if a mouse is on the snowbank or in a crack, or a crack is off the field" {
  glacier = Glacier(1)
  (place, middle) = (glacier.herd.mice[0].place(), glacier.ice.cracks[0].middle)
  (from, to) =
    each((place, Point { x: 49, y: 600 }), (place, middle), (middle, Point { x: 800, y: 1 << 62 }))
  saved = json.encode(glacier)
  expect json.try_decode<Glacier>(saved) == glacier
  expect json.try_decode<Glacier>(saved.replace(json.encode(from), json.encode(to))) is none
}

test "a tended herd doubles, and outnumbers one that's left alone" {
  seed: u32 = each(1, 2, 3)
  var wild = Glacier(seed), tended = Glacier(seed)
  for _ in 0..summer_count {
    play_summer(edit wild, _ => {})
    play_summer(edit tended, keep_from_cracks)
  }

  expect wild.season() == :over and tended.season() == :over
  expect tended.herd.count_on_ice() >= 12 > wild.herd.count_on_ice()
  expect json.try_decode<Glacier>(json.encode(tended)) == tended
}

data Chore { tool: Tool, mouse: u8, side: Side }

fn do_chore(edit glacier: Glacier, chore: Chore) {
  mouse = glacier.herd.mice[chore.mouse % glacier.herd.mice.size]
  glacier.tend(chore.tool, mouse.place().toward(chore.side, 7))
}

// This checks the code that feeds the proved rules, with its own idea of the sun and the shades.
fn pass_checked_hour(edit glacier: Glacier) {
  before = copy glacier
  sun = weather.sun_at(F64(before.hour))
  glacier.pass_hour()
  for id, was in before.herd.mice {
    is_shaded = before.ice.shades.any(shade => shade.distance(was.place()) < 90.0)
    for i, patch in was.coat.patches {
      after = glacier.herd.mice[id].coat.patches[i]
      if is_shaded or patch.facing.vector().dot(sun) < 0.0 {
        expect after.weight <= patch.weight and after.green <= patch.green
      }
    }
  }
}

test "whatever the keeper does, dark moss never grows, and the forecast comes true" (
  seed: u32,
  chores: [Chore; 6],
) {
  var glacier = Glacier(seed)
  for chore in chores {
    do_chore(edit glacier, chore) catch _ {}
    for _ in 0..10 { pass_checked_hour(edit glacier) }
  }

  (before, outlooks) = (copy glacier.herd.mice, Forecast(glacier).outlooks(glacier))
  for _ in 0..144 { glacier.pass_hour() }

  for id, outlook in outlooks {
    mouse = glacier.herd.mice[id]
    expect mouse.trail == before[id].trail + outlook.tumbles
    expect mouse.is_lost == (outlook.is_doomed or before[id].is_lost)
  }
}
