import test_tabs
import ../helpers/driving { play_for }
import ../helpers/samples { glacier_with, mouse_at }
import ../helpers/saving { open_oldest_save }

test "the chimes begin off, and the game plays on through a tumble and a split with them on"
    with test_tabs {
  tab = open_oldest_save(glacier_with([mouse_at("Mother", 500, 400, support: 0, grams: 240)]))
  expect tab.attribute("Chimes", "aria-pressed") == "false"
  tab.click("Chimes")
  play_for(tab, 500ms)
  expect tab.attribute("Chimes", "aria-pressed") == "true" and tab.is_visible("2 mice on the ice")
}
