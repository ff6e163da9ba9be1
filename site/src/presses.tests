// A tool changes the ice only when it's aimed there.
import test_tabs { css, wait }
import vectors { vec2 }
import ./rules/contest { Contest }
import ./scenes {
  click_ice, click_spot, glacier_with, label_of, mouse_at, open_game, open_on_phone, pick_tool,
  saved_glacier, tap_spot, untended, watch, watched,
}

with test_tabs

test "a click on a name only watches its mouse, and one on a ball uses the tool too" {
  set_time_limit(120s)
  game = untended(21, 0)
  tab = open_game(game)
  for tool in ["Dust", "Shade", "Water"] {
    watch(tab, "Fennel")
    pick_tool(tab, tool)
    click_ice(tab, 1007, 581)
    expect watched(tab) == "Dumpling"
    expect tab.texts(css(".tools .left")) == ["10 left", "3 left"]
    expect saved_glacier(tab).ice == game.glacier.ice and tab.count(css(".warnings > *")) == 0
  }

  pick_tool(tab, "Dust")
  click_spot(tab, label_of(game.glacier, "Zinnia").ball)
  expect watched(tab) == "Zinnia" and tab.is_visible("Dust 9 left")
}

test "on a phone, a tap on a name over the north snowbank only watches its mouse" {
  set_time_limit(120s)
  glacier = glacier_with([mouse_at("Pip", 500, 400), mouse_at("Tuft", 900, 50)])
  tab = open_on_phone(Contest.begin(glacier), 390, 800)
  name = label_of(glacier, "Tuft", size: 38.0).name
  tap_spot(tab, name)
  expect watched(tab) == "Tuft" and tab.is_visible("Dust 10 left")
  expect not tab.is_visible("That's off the bare ice.")

  wait(1s)
  tap_spot(tab, vec2(300.0, name.y))
  expect tab.is_visible("That's off the bare ice.")
}
