// A tool changes the ice only when it's aimed there.
import test_tabs { BrowserTab, css, open_tab, wait }
import ./helpers/driving {
  click_quickly, click_spot, color_at_spot, is_violet, label_of, on_ice, open_slow_tab, pick_tool,
  pixel_at, point_at_spot, tap_spot, watch, watched,
}
import ./helpers/samples { glacier_with, mouse_at, untended }
import ./helpers/saving {
  open_game, open_oldest_save, open_on_phone, open_with_tasks, saved_glacier,
}
import ./rules/contest { Contest }
import ./rules/glacier { Glacier }
import ./rules/tasks { Task }

with test_tabs

test "a click on a name only watches its mouse, and one on a ball uses the tool too" {
  set_time_limit(120s)
  game = untended(21, 0)
  tab = open_game(game)
  for tool in ["Dust", "Shade", "Water"] {
    watch(tab, "Fennel")
    pick_tool(tab, tool)
    click_spot(tab, on_ice(1007, 581))
    expect watched(tab) == "Dumpling"
    expect tab.texts(css(".tools .left")) == ["10 left", "3 left"]
    expect saved_glacier(tab).ice == game.glacier.ice and tab.count(css(".warnings > *")) == 0
  }

  pick_tool(tab, "Dust")
  click_spot(tab, label_of(game.glacier, "Zinnia").ball)
  expect watched(tab) == "Zinnia" and tab.is_visible("Dust 9 left")
}

test "a right click changes nothing on the ice, with any tool" {
  set_time_limit(120s)
  game = untended(21, 0)
  tab = open_game(game)
  for tool in ["Dust", "Shade", "Water"] {
    pick_tool(tab, tool)
    tab.right_click(css("#glacier"))
    wait(1s)
    expect saved_glacier(tab) == game.glacier
  }

  // No name is in the way there, since the left button does reach the ice.
  tab.click(css("#glacier"))
  expect saved_glacier(tab).ice.stream != game.glacier.ice.stream
}

test "on a phone, a tap on a name over the north snowbank only watches its mouse" {
  set_time_limit(120s)
  glacier = glacier_with([mouse_at("Pip", 500, 400), mouse_at("Tuft", 900, 50)])
  tab = open_on_phone(Contest.begin(glacier), 390, 800)
  name = label_of(glacier, "Tuft", size: 38.0).name
  tap_spot(tab, name)
  expect watched(tab) == "Tuft" and tab.is_visible("Dust 10 left")
  expect not tab.is_visible("That's off the bare ice.")

  wait(1s)
  tap_spot(tab, vec2(300.0, name.y))
  expect tab.is_visible("That's off the bare ice.")
}

// Steps across the picture, up to the violet border of a name that has a task.
fn find_border(tab: BrowserTab, from: Spot, step: Spot) -> Spot {
  for count in 0..200 {
    spot = from + step * F64(count)
    if is_violet(color_at_spot(tab, spot)) { return spot + step }
  }

  panic("no name is painted there")
}

// This goes by the pixels, and not by where the layout meant the name to be.
test "no tool reaches the ice through any part of a name, even as its mouse rolls" {
  set_time_limit(120s)
  (name, is_rolling) = each(("iiiiiiiiiiii", false), ("WWWWWW", true))
  tab = open_with_tasks(
    glacier_with([mouse_at("Pip", 300, 900), mouse_at(name, 800, 400, support: 0)]),
    [Task { summer: 1, mouse: 1, goal: :round_off(70) }],
  )
  if is_rolling {
    tab.press("p")
    while saved_glacier(tab).hour == 0 { wait(250ms) }

    tab.press("p")
  }

  before = saved_glacier(tab)
  top = find_border(tab, vec2(800.0, 280.0), vec2(0.0, 1.0))
  middle = top + vec2(0.0, 16.0)
  west = find_border(tab, middle - vec2(120.0, 0.0), vec2(1.0, 0.0))
  for key in ["3", "2", "1"] {
    tab.press(key)
    for spot in [top, middle, west, middle * 2.0 - west] {
      tab.press("n")
      click_quickly(tab, spot)
      expect watched(tab) == name and saved_glacier(tab).ice == before.ice
    }
  }

  click_quickly(tab, west - vec2(10.0, 0.0))
  expect tab.is_visible("Dust 9 left")
}

test "a drag bends the stream across a name only if it began on the ice" {
  set_time_limit(120s)
  glacier = glacier_with([mouse_at("Pip", 500, 500)])
  tab = open_oldest_save(glacier)
  pick_tool(tab, "Water")
  name = label_of(glacier, "Pip").name
  for (from, to) in [(name, name + vec2(200.0, 0.0)), (name - vec2(200.0, 0.0), name)] {
    expect saved_glacier(tab).ice == glacier.ice
    point_at_spot(tab, from)
    tab.pointer_down()
    point_at_spot(tab, to)
    tab.pointer_up()
  }

  behind = brush.point_under(name)
  expect (saved_glacier(tab).ice.stream.point_at(behind.y).x - behind.x).abs() <= 10
}

test "with Water in hand, a double click on a report's button leaves the stream alone" {
  set_time_limit(120s)
  game = untended(21, 576)
  tab = open_game(game)
  pick_tool(tab, "Water")
  tab.double_click("Begin summer 2")
  expect saved_glacier(tab).summer == 2
  expect saved_glacier(tab).ice.stream.course == game.glacier.ice.stream.course
}

// All that a tool can change. A thaw changes none of it on ice that nobody has tended.
fn tending_of(glacier: Glacier) -> (List<Int>, Int, Int) {
  (glacier.ice.stream.course.map(x => Int(x)), glacier.ice.dust.size, glacier.ice.shades.size)
}

// The second tap lands on the glacier, where the button was, and slides a little as fingers do.
fn double_tap(tab: BrowserTab, button: Str) {
  (box, ice) = (tab.bounding_box(button), tab.bounding_box(css("#glacier")))
  (x, y) = (box.x + box.width / 2.0 - ice.x, box.y + box.height / 2.0 - ice.y)
  tab.tap(button)
  tab.finger_down(css("#glacier"), x, y)
  tab.finger_move(css("#glacier"), x + 5.0, y)
  tab.finger_up()
}

test "no button that lies over the glacier lets a second press through to it" {
  set_time_limit(120s)
  (key, is_finger) = each(("1", false), ("2", true), ("3", false), ("3", true))
  game = Contest.begin(glacier_with([mouse_at("Pip", 500, 400)], hour: 575))
  tab = open_game(game)
  tab.press(key)
  for (opener, button) in [
    ("Play", "Begin summer 2"), ("New herd", "Stay"),
    ("New herd", "Leave them"),
  ] {
    tab.click(opener)
    wait(1s)
    if is_finger { double_tap(tab, button) } else { tab.double_click(button) }
    now = saved_glacier(tab)
    as_found = if now.seed == game.glacier.seed { game.glacier } else { Glacier(now.seed) }
    expect not tab.is_visible(button) and tending_of(now) == tending_of(as_found)
    wait(1s)
  }
}

test "a double click on the button that welcomes a newcomer leaves the ice alone" {
  set_time_limit(120s)
  tab = open_slow_tab()
  tab.press("3")
  tab.double_click("Begin the summer")
  tab.click("Pause")
  expect tending_of(saved_glacier(tab)) == tending_of(Glacier(saved_glacier(tab).seed))
}

test "a double click on a name leaves the ice alone, even if the name rolls away between its halves" {
  set_time_limit(120s)
  glacier = glacier_with([mouse_at("Pip", 800, 400, weak: :east, support: 0)])
  tab = open_oldest_save(glacier)
  tab.press("p")
  while saved_glacier(tab).hour == 0 { wait(250ms) }

  tab.press("p")
  name = label_of(saved_glacier(tab), "Pip").name - vec2(80.0, 0.0)
  for _ in 0..4 {
    click_quickly(tab, name)
    wait(250ms)
  }

  expect tab.is_visible("Dust 10 left")
  wait(1s)
  click_quickly(tab, name)
  expect tab.is_visible("Dust 9 left")
}

test "Water that was held back still follows the whole press" {
  set_time_limit(120s)
  var glacier = glacier_with([mouse_at("Pip", 1200, 400)])
  tab = open_oldest_save(glacier)
  pick_tool(tab, "Water")

  // A click bends the stream as it goes down and as it comes up.
  click_spot(tab, on_ice(400, 600))
  for _ in 0..2 { glacier.tend(:water, Point { x: 400, y: 600 }) }

  point_at_spot(tab, on_ice(700, 200))
  tab.pointer_down()
  for x in [706, 800] { point_at_spot(tab, on_ice(x, 200)) }
  for x in [700, 706, 800] { glacier.tend(:water, Point { x, y: 200 }) }

  course = saved_glacier(tab).ice.stream.course
  for row, x in glacier.ice.stream.course { expect (course[row] - x).abs() <= 2 }
}

// Slides a finger from a place in the window, whatever is there.
fn swipe(tab: BrowserTab, from: Spot, by: Spot) {
  page = tab.bounding_box(css("html"))
  start = from - vec2(page.x, page.y)
  tab.finger_down(css("html"), start.x, start.y)
  tab.finger_move(css("html"), start.x + by.x, start.y + by.y)
  tab.finger_up()
}

// A test's own tap would scroll to its target, as nobody's finger can.
fn swipe_to(tab: BrowserTab, target: Str, window: Spot) {
  for _ in 0..12 {
    box = tab.bounding_box(target)
    if box.y >= 0.0 and box.y + box.height <= window.y { return }
    swipe(tab, window / 2.0, vec2(0.0, if box.y < 0.0 { 170.0 } else { -170.0 }))
  }

  panic("swipes don't lead to {target}")
}

test "with Water in hand, a phone can swipe to Play, Pause and Dust, and still bend the stream" {
  set_time_limit(180s)
  (width, height) = each((844, 390), (667, 375), (390, 800))
  (game, window) = (untended(21, 1968), vec2(F64(width), F64(height)))
  tab = open_on_phone(game, width, height)
  pick_tool(tab, "Water")
  ice = tab.bounding_box(css("#glacier"))
  tab.scroll_by(css("html"), 0.0, ice.y + (ice.height - window.y) / 2.0)
  swipe(tab, window / 2.0, vec2(0.0, -100.0))
  expect saved_glacier(tab).ice.stream == game.glacier.ice.stream
  for button in ["Play", "Pause", "Dust 10 left", "Water"] {
    swipe_to(tab, button, window)
    tab.tap(button)
  }

  expect saved_glacier(tab).ice.stream == game.glacier.ice.stream
  (from, to) = (pixel_at(tab, vec2(1250.0, 900.0)), pixel_at(tab, vec2(1000.0, 920.0)))
  tab.finger_down(css("#glacier"), from.x, from.y)
  tab.finger_move(css("#glacier"), to.x, to.y)
  tab.finger_up()
  expect (saved_glacier(tab).ice.stream.point_at(1000).x - 1000).abs() <= 5
}

test "with any tool, a swipe up or down scrolls from anywhere, and a pinch changes nothing" {
  set_time_limit(180s)
  key = each("3", "1", "2")
  game = Contest.begin(glacier_with([mouse_at("Pip", 800, 500)]))
  tab = open_on_phone(game, 844, 390)
  tab.press(key)
  tab.scroll_by(css("html"), 0.0, 200.0)
  label = label_of(game.glacier, "Pip")

  // These are a name, a ball, the stream, and the snowbank at the edge of the screen.
  for spot in [label.name, label.ball, vec2(200.0, 500.0), vec2(1595.0, 500.0)] {
    for by in [vec2(0.0, -40.0), vec2(-30.0, 40.0), vec2(-100.0, -150.0), vec2(0.0, 150.0)] {
      ice = tab.bounding_box(css("#glacier"))
      swipe(tab, vec2(ice.x, ice.y) + pixel_at(tab, spot), by)
      expect (tab.bounding_box(css("#glacier")).y - ice.y) * by.y > 0.0
    }
  }

  for finger in [1, 2] {
    tab.finger_down(css("#glacier"), 200.0 * F64(finger), 250.0, finger: finger)
  }

  for finger in [2, 1] {
    tab.finger_move(css("#glacier"), 500.0 * F64(finger) - 450.0, 250.0, finger: finger)
  }

  for finger in [1, 2] { tab.finger_up(finger: finger) }

  expect saved_glacier(tab).ice == game.glacier.ice
}

test "a finger bends the stream by a tap, or any way once it has set off sideways" {
  set_time_limit(120s)
  tab = open_on_phone(Contest.begin(glacier_with([mouse_at("Pip", 1200, 400)])), 390, 800)
  pick_tool(tab, "Water")
  tap_spot(tab, on_ice(500, 200))
  expect (saved_glacier(tab).ice.stream.point_at(200).x - 500).abs() <= 5

  way = [(200, 480), (400, 480), (400, 1120)].map(((x, y)) => pixel_at(tab, on_ice(x, y)))
  tab.finger_down(css("#glacier"), way[0].x, way[0].y)
  for stop in way[1..] { tab.finger_move(css("#glacier"), stop.x, stop.y) }

  tab.finger_up()
  expect [480, 800, 1120].all(y => (saved_glacier(tab).ice.stream.point_at(y).x - 400).abs() <= 5)
}
