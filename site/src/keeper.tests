import test_tabs { css, wait }
import ./helpers/driving {
  click_spot, color_at_spot, is_ice, on_ice, pick_tool, play_for, point_at_spot,
}
import ./helpers/samples { glacier_with, mouse_at, untended }
import ./helpers/saving { open_game, open_oldest_save, saved_glacier }
import ./rules/field { Point }

with test_tabs

test "dust lands where it's clicked, and the mouse falls toward it" {
  tab = open_oldest_save(glacier_with([mouse_at("Pip", 800, 400)]))
  click_spot(tab, on_ice(720, 400))
  expect tab.is_visible("Dust 9 left") and color_at_spot(tab, on_ice(720, 400)).b < 170
  expect saved_glacier(tab).ice.dust[0].center.distance(Point { x: 720, y: 400 }) < 4.0
  tab.click("Hurry")
  play_for(tab, 2500ms)
  expect saved_glacier(tab).herd.mice[0].trail.map(tumble => tumble.side) == [:west]
}

test "dust that's aimed at a crack or the snow stays in the pouch" {
  tab = open_oldest_save(glacier_with([mouse_at("Pip", 800, 400)]))
  click_spot(tab, on_ice(800, 910))
  expect tab.is_visible("That would drop straight into the crack.")
  click_spot(tab, on_ice(20, 600))
  expect tab.is_visible("That's off the bare ice.") and tab.is_visible("Dust 10 left")
}

test "a fourth shade is refused until one is lifted" {
  tab = open_oldest_save(glacier_with([mouse_at("Pip", 800, 400)]))
  pick_tool(tab, "Shade")
  for x in [400, 700, 1000, 1300] { click_spot(tab, on_ice(x, 650)) }

  expect tab.is_visible("All three shades are out. Click one to lift it.")
  expect color_at_spot(tab, on_ice(740, 650)).g < 180 < color_at_spot(tab, on_ice(1340, 650)).g
  click_spot(tab, on_ice(720, 660))
  expect tab.is_visible("Shade 1 left") and color_at_spot(tab, on_ice(740, 650)).g > 180
}

test "the stream follows a drag, and stays put once it's let go" {
  tab = open_oldest_save(glacier_with([mouse_at("Pip", 800, 400)]))
  pick_tool(tab, "Water")
  point_at_spot(tab, on_ice(200, 600))
  tab.pointer_down()
  point_at_spot(tab, on_ice(500, 600))
  tab.pointer_up()
  point_at_spot(tab, on_ice(1000, 600))
  wait(500ms)
  expect (saved_glacier(tab).ice.stream.point_at(600).x - 500).abs() <= 2
  expect color_at_spot(tab, on_ice(504, 600)).r < 130
    and is_ice(color_at_spot(tab, on_ice(204, 600)))
}

test "an interrupted touch lets go of the stream" {
  tab = open_oldest_save(glacier_with([mouse_at("Pip", 800, 400)]))
  pick_tool(tab, "Water")
  tab.finger_down(css("#glacier"), 200.0, 300.0)
  tab.cancel_touch()
  course = saved_glacier(tab).ice.stream.course
  point_at_spot(tab, on_ice(1000, 600))
  expect saved_glacier(tab).ice.stream.course == course
}

test "looking changes nothing" {
  glacier = glacier_with([mouse_at("Pip", 800, 400)])
  tab = open_oldest_save(glacier)
  pick_tool(tab, "Look")
  click_spot(tab, on_ice(720, 400))
  expect saved_glacier(tab) == glacier
}

test "a click on a parasol's canopy lifts it" {
  tab = open_oldest_save(glacier_with([mouse_at("Pip", 800, 400)]))
  pick_tool(tab, "Shade")
  click_spot(tab, on_ice(500, 650))
  click_spot(tab, on_ice(500, 500))
  expect tab.is_visible("Shade 3 left")
}

test "a click on a ball picks it, though another mouse stands on the ice behind" {
  tab = open_oldest_save(glacier_with([mouse_at("Pip", 800, 400), mouse_at("Tuft", 800, 500)]))
  pick_tool(tab, "Look")
  click_spot(tab, on_ice(800, 410))
  expect tab.texts(css(".close-up h2")) == ["Tuft round"]
}

test "an eleventh pinch is refused while the game is paused" {
  set_time_limit(120s)
  tab = open_game(untended(21, 0))
  empty = "Your pouch is empty. You gather three pinches of dust a day."
  for pinch in 0..11 {
    expect not tab.is_visible(empty)
    click_spot(tab, on_ice(200 + 100 * pinch, 1120))
  }

  expect saved_glacier(tab).ice.dust.size == 10 and tab.is_visible(empty) and tab.is_visible("Play")
}
