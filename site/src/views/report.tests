import test_tabs { BrowserTab, css, wait }
import ../rules/field { Point }
import ../rules/glacier { Glacier }
import ../rules/moss { Coat }
import ../rules/mouse { Mouse }
import ../scenes { glacier_with, mouse_at, open_on, saved_glacier }

with test_tabs

fn play_out(glacier: Glacier) -> BrowserTab {
  tab = open_on(glacier)
  tab.click("Hurry")
  tab.click("Play")
  wait(1s)
  tab
}

// In its first hour, one mouse splits, two are lost, and a brown, lopsided one sits still.
fn eventful_herd() -> List<Mouse> {
  var coat = Coat(10_000)
  (coat.patches[0].weight, coat.patches[0].green) = (1000, 0)
  [
    Mouse("Lumpy", 0, Point { x: 1200, y: 300 }, coat),
    mouse_at("Still", 900, 300),
    mouse_at("Mother", 500, 400, support: 0, grams: 240),
    mouse_at("Pip", 740, 820, support: 0),
    mouse_at("Tuft", 860, 820, support: 0),
  ]
}

test "a summer ends with its report, and the next begins when it's asked to" {
  tab = play_out(glacier_with(eventful_herd(), hour: 575))
  expect tab.is_visible("Summer 1 is over") and tab.is_disabled("Play")
  expect tab.texts(css(".totals dd")) == ["4", "3", "1", "2"]
  expect tab.texts(css(".honors dd")) == ["Still", "Lumpy", "Still", "Mother"]
  tab.reload()
  tab.click("Begin summer 2")
  expect tab.texts(css("#date")) == ["Summer 2, day 1"] and tab.is_visible("Pause")
  expect saved_glacier(tab).summer == 2
}

test "a later summer's report leaves out the earlier ones, and the last report has them all" {
  (last_hour, totals) = each((1151, "5 1 0 0"), (2879, "5 4 0 2"))
  var first_summer = glacier_with(eventful_herd(), hour: 575)
  first_summer.pass_hour()

  // These all count as founders of the later glacier, so nobody is born there.
  mice = first_summer.herd.mice + [mouse_at("Latecomer", 1300, 700, support: 0)]
  tab = play_out(glacier_with(mice, hour: last_hour))
  expect tab.texts(css(".totals dd")).join(" ") == totals
}

test "the fifth summer ends the game, and leads to the map" {
  tab = play_out(glacier_with(eventful_herd(), hour: 2879))
  expect tab.has_text(css(".report"), "You found 5 mice, and you leave 4.")
  expect tab.texts(css("#date")) == ["Summer 5, day 24"]
  tab.click("See their travels")
  expect tab.is_visible("After 120 days")
}

test "losing the last mouse ends the game, and a new herd comes only once it's confirmed" {
  tab = play_out(glacier_with([mouse_at("Pip", 800, 820, support: 0)], hour: 100))
  tab.click("Find a new herd")
  tab.click("Stay")
  expect tab.is_visible("The ice is empty")
  tab.click("Find a new herd")
  tab.click("Leave them")
  wait(1s)
  expect tab.is_visible("6 mice on the ice") and saved_glacier(tab).hour == 0
}
