import test_tabs { css }
import ./helpers/driving { watched }
import ./helpers/samples { glacier_with, mouse_at, untended }
import ./helpers/saving { open_game, open_oldest_save, saved_glacier }
import ./rules/field { Point }
import ./rules/ice { Tool }

with test_tabs

test "the keys pick a tool, start the clock, and go round the mice that aren't lost" {
  var glacier = glacier_with([
    mouse_at("Pip", 500, 400),
    mouse_at("Tuft", 800, 820, support: 0),
    mouse_at("Burr", 900, 400),
  ])
  glacier.pass_hour()
  tab = open_oldest_save(glacier)
  for key in ["3", "n", "p"] { tab.press(key) }

  expect tab.texts(css(":is(.tools, .roll) [aria-pressed=true], .play"))
    == ["Pause", "Water", "Burr"]
  tab.press("n")
  expect watched(tab) == "Pip"
}

test "each tool has its key, and H hurries" {
  tab = open_oldest_save(glacier_with([mouse_at("Pip", 500, 400)]))
  for (key, tool) in [("4", "Look"), ("3", "Water"), ("2", "Shade 3 left"), ("1", "Dust 10 left")] {
    tab.press(key)
    expect tab.texts(css(".tools [aria-pressed=true]")) == [tool]
  }

  tab.press("h")
  expect tab.attribute("Hurry", "aria-pressed") == "true"
}

test "a shade that the herd has left behind can be lifted from the keyboard" {
  var glacier = glacier_with([mouse_at("Pip", 800, 400)])
  glacier.tend(:shade, Point { x: 1100, y: 400 })
  tab = open_oldest_save(glacier)
  tab.press("2")
  for _ in 0..12 { tab.press_in(css("#glacier"), "right") }

  tab.press("enter")
  expect tab.is_visible("Shade 3 left")
}

// Each arrow key moves the ring 2 cm, starting from the watched mouse.
test "the keys use any tool far from the herd, whichever way that lies" {
  set_time_limit(120s)
  (in_hand, key) = each((Tool.dust, "1"), (Tool.shade, "2"), (Tool.water, "3"))
  var glacier = glacier_with([mouse_at("Pip", 800, 400)])
  tab = open_oldest_save(glacier)
  tab.press(key)
  for (arrow, x, y) in [("left", 560, 400), ("down", 560, 640), ("right", 800, 640)] {
    for _ in 0..12 { tab.press_in(css("#glacier"), arrow) }

    tab.press("enter")
    glacier.tend(in_hand, Point { x, y })
  }

  expect saved_glacier(tab) == glacier
}

test "the keys stop the ring at the edge of the field" {
  tab = open_oldest_save(glacier_with([mouse_at("Pip", 800, 100)]))
  for _ in 0..8 { tab.press_in(css("#glacier"), "up") }

  for _ in 0..4 { tab.press("down") }

  tab.press("enter")
  expect saved_glacier(tab).ice.dust.map(dust => dust.center) == [Point { x: 800, y: 80 }]
}

test "Space uses the tool as Enter does, and Ctrl+Enter doesn't" {
  set_time_limit(120s)
  contest = untended(21, 0)
  tab = open_game(contest)
  tab.press_in(css("#glacier"), "left")
  tab.press("ctrl+enter")
  expect tab.is_visible("Dust 10 left") and saved_glacier(tab) == contest.glacier
  tab.press("space")
  expect watched(tab) == "Plover"
    and contest.glacier.herd.mice[0].place() == Point { x: 536, y: 486 }
  expect saved_glacier(tab).ice.dust.map(dust => dust.center) == [Point { x: 516, y: 486 }]
  expect tab.is_visible("Dust 9 left") and tab.is_visible("Play")
}
