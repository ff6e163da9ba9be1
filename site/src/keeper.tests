import test_tabs { css, wait }
import ./helpers/driving {
  click_spot, color_at_spot, is_ice, on_ice, pick_tool, play_for, point_at_spot, watched,
}
import ./helpers/samples { glacier_with, mouse_at, untended }
import ./helpers/saving { open_game, open_oldest_save, saved_glacier }
import ./rules/field { Point }
import ./rules/ice { Tool }

with test_tabs

test "dust lands where it's clicked, and the mouse falls toward it" {
  tab = open_oldest_save(glacier_with([mouse_at("Pip", 800, 400)]))
  click_spot(tab, on_ice(720, 400))
  expect tab.is_visible("Dust 9 left") and color_at_spot(tab, on_ice(720, 400)).b < 170
  expect saved_glacier(tab).ice.dust[0].center.distance(Point { x: 720, y: 400 }) < 4.0
  tab.click("Hurry")
  play_for(tab, 2500ms)
  expect saved_glacier(tab).herd.mice[0].trail.map(tumble => tumble.side) == [:west]
}

test "dust that's aimed at a crack or the snow stays in the pouch" {
  tab = open_oldest_save(glacier_with([mouse_at("Pip", 800, 400)]))
  click_spot(tab, on_ice(800, 910))
  expect tab.is_visible("That would drop straight into the crack.")
  click_spot(tab, on_ice(20, 600))
  expect tab.is_visible("That's off the bare ice.") and tab.is_visible("Dust 10 left")
}

test "a fourth shade is refused until one is lifted" {
  tab = open_oldest_save(glacier_with([mouse_at("Pip", 800, 400)]))
  pick_tool(tab, "Shade")
  for x in [400, 700, 1000, 1300] { click_spot(tab, on_ice(x, 650)) }

  expect tab.is_visible("All three shades are out. Click one to lift it.")
  expect color_at_spot(tab, on_ice(740, 650)).g < 180 < color_at_spot(tab, on_ice(1340, 650)).g
  click_spot(tab, on_ice(720, 660))
  expect tab.is_visible("Shade 1 left") and color_at_spot(tab, on_ice(740, 650)).g > 180
}

test "the stream follows a drag, and stays put once it's let go" {
  tab = open_oldest_save(glacier_with([mouse_at("Pip", 800, 400)]))
  pick_tool(tab, "Water")
  point_at_spot(tab, on_ice(200, 600))
  tab.pointer_down()
  point_at_spot(tab, on_ice(500, 600))
  tab.pointer_up()
  point_at_spot(tab, on_ice(1000, 600))
  wait(500ms)
  expect (saved_glacier(tab).ice.stream.point_at(600).x - 500).abs() <= 2
  expect color_at_spot(tab, on_ice(504, 600)).r < 130
    and is_ice(color_at_spot(tab, on_ice(204, 600)))
}

test "an interrupted touch lets go of the stream" {
  tab = open_oldest_save(glacier_with([mouse_at("Pip", 800, 400)]))
  pick_tool(tab, "Water")
  tab.finger_down(css("#glacier"), 200.0, 300.0)
  tab.cancel_touch()
  course = saved_glacier(tab).ice.stream.course
  point_at_spot(tab, on_ice(1000, 600))
  expect saved_glacier(tab).ice.stream.course == course
}

test "looking changes nothing" {
  glacier = glacier_with([mouse_at("Pip", 800, 400)])
  tab = open_oldest_save(glacier)
  pick_tool(tab, "Look")
  click_spot(tab, on_ice(720, 400))
  expect saved_glacier(tab) == glacier
}

test "a click on a parasol's canopy lifts it" {
  tab = open_oldest_save(glacier_with([mouse_at("Pip", 800, 400)]))
  pick_tool(tab, "Shade")
  click_spot(tab, on_ice(500, 650))
  click_spot(tab, on_ice(500, 500))
  expect tab.is_visible("Shade 3 left")
}

test "a click on a ball picks it, though another mouse stands on the ice behind" {
  tab = open_oldest_save(glacier_with([mouse_at("Pip", 800, 400), mouse_at("Tuft", 800, 500)]))
  pick_tool(tab, "Look")
  click_spot(tab, on_ice(800, 410))
  expect tab.texts(css(".close-up h2")) == ["Tuft round"]
}

test "a shade that the herd has left behind can be lifted from the keyboard" {
  var glacier = glacier_with([mouse_at("Pip", 800, 400)])
  glacier.tend(:shade, Point { x: 1100, y: 400 })
  tab = open_oldest_save(glacier)
  tab.press("2")
  for _ in 0..12 { tab.press_in(css("#glacier"), "right") }

  tab.press("enter")
  expect tab.is_visible("Shade 3 left")
}

// Each arrow key moves the ring 2 cm, starting from the watched mouse.
test "the keys use any tool far from the herd, whichever way that lies" {
  set_time_limit(120s)
  (in_hand, key) = each((Tool.dust, "1"), (Tool.shade, "2"), (Tool.water, "3"))
  var glacier = glacier_with([mouse_at("Pip", 800, 400)])
  tab = open_oldest_save(glacier)
  tab.press(key)
  for (arrow, x, y) in [("left", 560, 400), ("down", 560, 640), ("right", 800, 640)] {
    for _ in 0..12 { tab.press_in(css("#glacier"), arrow) }

    tab.press("enter")
    glacier.tend(in_hand, Point { x, y })
  }

  expect saved_glacier(tab) == glacier
}

test "the keys stop the ring at the edge of the field" {
  tab = open_oldest_save(glacier_with([mouse_at("Pip", 800, 100)]))
  for _ in 0..8 { tab.press_in(css("#glacier"), "up") }

  for _ in 0..4 { tab.press("down") }

  tab.press("enter")
  expect saved_glacier(tab).ice.dust.map(dust => dust.center) == [Point { x: 800, y: 80 }]
}

test "Space uses the tool as Enter does, and Ctrl+Enter doesn't" {
  set_time_limit(120s)
  contest = untended(21, 0)
  tab = open_game(contest)
  tab.press_in(css("#glacier"), "left")
  tab.press("ctrl+enter")
  expect tab.is_visible("Dust 10 left") and saved_glacier(tab) == contest.glacier
  tab.press("space")
  expect watched(tab) == "Plover"
    and contest.glacier.herd.mice[0].place() == Point { x: 536, y: 486 }
  expect saved_glacier(tab).ice.dust.map(dust => dust.center) == [Point { x: 516, y: 486 }]
  expect tab.is_visible("Dust 9 left") and tab.is_visible("Play")
}

test "an eleventh pinch is refused while the game is paused" {
  set_time_limit(120s)
  tab = open_game(untended(21, 0))
  empty = "Your pouch is empty. You gather three pinches of dust a day."
  for pinch in 0..11 {
    expect not tab.is_visible(empty)
    click_spot(tab, on_ice(200 + 100 * pinch, 1120))
  }

  expect saved_glacier(tab).ice.dust.size == 10 and tab.is_visible(empty) and tab.is_visible("Play")
}
