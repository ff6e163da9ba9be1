import test_tabs { BrowserTab, becomes_true, css, wait }
import ../helpers/driving { support_button }
import ../helpers/samples { glacier_with, mouse_at, mouse_with, untended }
import ../helpers/saving { open_game, open_oldest_save, open_with_tasks, saved_glacier }
import ../rules/field { Point }
import ../rules/glacier { Glacier }
import ../rules/moss { Coat }
import ../rules/mouse { Mouse, Tumble }
import ../rules/tasks { Task }

with test_tabs

fn play_out(glacier: Glacier) -> BrowserTab { play_on(open_oldest_save(glacier)) }

fn play_on(tab: BrowserTab) -> BrowserTab {
  tab.click("Hurry")
  tab.click("Play")
  wait(1s)
  tab
}

// In its first hour, one mouse splits, two are lost, and a brown, lopsided one sits still.
fn eventful_herd() -> List<Mouse> {
  var coat = Coat(10_000)
  (coat.patches[0].weight, coat.patches[0].green) = (1000, 0)
  [
    Mouse("Lumpy", 0, Point { x: 1200, y: 300 }, coat),
    mouse_at("Still", 900, 300),
    mouse_at("Mother", 500, 400, support: 0, grams: 240),
    mouse_at("Pip", 740, 820, support: 0),
    mouse_at("Tuft", 860, 820, support: 0),
  ]
}

test "a summer ends with its report, and the next begins when it's asked to" {
  tab = play_out(glacier_with(eventful_herd(), hour: 575))
  expect tab.is_visible("Summer 1 is over") and tab.is_disabled("Play")
  expect tab.texts(css(".totals dd")) == ["4", "3", "1", "2"]
  expect tab.texts(css(".honors dd")) == ["Still", "Lumpy", "Still", "Mother"]
  tab.reload()
  tab.click("Begin summer 2")
  expect tab.texts(css("#date")) == ["Summer 2, day 1"] and tab.is_visible("Pause")
  expect saved_glacier(tab).summer == 2
}

test "a later summer's report leaves out the earlier ones, and the last report has them all" {
  (last_hour, totals) = each((1151, "5 1 0 0"), (2879, "5 4 0 2"))
  var first_summer = glacier_with(eventful_herd(), hour: 575)
  first_summer.pass_hour()

  // These all count as founders of the later glacier, so nobody is born there.
  mice = first_summer.herd.mice + [mouse_at("Latecomer", 1300, 700, support: 0)]
  tab = play_out(glacier_with(mice, hour: last_hour))
  expect tab.texts(css(".totals dd")).join(" ") == totals
}

test "the fifth summer ends the game, and leads to the map" {
  tab = play_out(glacier_with(eventful_herd(), hour: 2879))
  expect tab.has_text(css(".report"), "You found 5 mice, and you leave 4.")
  expect tab.texts(css("#date")) == ["Summer 5, day 24"]
  tab.click("See their travels")
  expect tab.is_visible("After 120 days")
}

test "losing the last mouse ends the game, and a new herd comes only once it's confirmed" {
  tab = play_out(glacier_with([mouse_at("Pip", 800, 820, support: 0)], hour: 100))
  tab.click("Find a new herd")
  tab.click("Stay")
  expect tab.is_visible("The ice is empty")
  tab.click("Find a new herd")
  tab.click("Leave them")
  wait(1s)
  expect tab.is_visible("6 mice on the ice") and saved_glacier(tab).hour == 0
}

test "a report says how each task went, with a ribbon from the summer's last hour" {
  (round, outcome) = each((58, "Failed, at 58 of 59%"), (59, "Won a ribbon"))
  var glacier = glacier_with(
    [
      mouse_with("Pip", 500, round: round),
      mouse_at("Burr", 740, 820, support: 0),
      mouse_at("Tuft", 860, 820, support: 0),
    ],
    hour: 575,
  )
  glacier.tend(:shade, Point { x: 500, y: 400 })  // So that Pip doesn't grow.
  tab = play_on(open_with_tasks(glacier, [
    Task { summer: 1, mouse: 0, goal: :round_off(59) },
    Task { summer: 1, mouse: 1, goal: :fatten(70_000), ribbon: 14 * 24 },
    Task { summer: 1, mouse: 2, goal: :sit_still(40) },
  ]))
  expect tab.texts(css(".outcomes li")) == [
    "Pip Round off to 59% {outcome}",
    "Burr Fatten to 120 g Won a ribbon",
    "Tuft Sit still for 8 days Failed, lost in a crack",
  ]
  expect tab.count(css(".ribbons")) == 0
}

// Three mice that all fall into the crack in their next hour, with this many ribbons between them.
fn open_on_the_brink(ribbons: Int, hour: Int) -> BrowserTab {
  mice = List.filled_by(3, i => mouse_at("Pip {i}", 690 + 110 * i, 830, support: 0))
  won = List.filled_by(ribbons, i => Task {
    summer: i / 3 + 1,
    mouse: i % 3,
    goal: :fatten(0),
    ribbon: i / 3 * 576,
  })

  open_with_tasks(glacier_with(mice, hour: hour), won)
}

fn last_figures(tab: BrowserTab) -> List<Text> { tab.texts(css(".ribbons dd")) }

fn leave_herd(tab: BrowserTab) {
  tab.click("New herd")
  tab.click("Leave them")
  tab.reload()
}

test "the best total rises only when a game ends, and outlasts a new herd" {
  set_time_limit(120s)
  play_on(open_on_the_brink(6, 3 * 576 + 9)).close()
  seven = play_on(open_on_the_brink(7, 3 * 576 + 9))
  expect last_figures(seven) == ["7 of 15", "Moss Minder", "7"]
  leave_herd(seven)
  seven.close()

  nine = open_on_the_brink(9, 4 * 576 + 9)
  nine.click(support_button(:north))  // This saves the game.
  leave_herd(nine)
  nine.close()
  expect last_figures(play_on(open_on_the_brink(2, 9))) == ["2 of 15", "Ice Wanderer", "7"]
}

test "a ribbon from the game's very last hour counts toward the best" {
  tab = play_on(open_with_tasks(glacier_with([mouse_at("Pip", 800, 400)], hour: 2879), [
    Task { summer: 5, mouse: 0, goal: :round_off(70) },
  ]))
  expect last_figures(tab) == ["1 of 15", "Ice Wanderer", "1"]
}

test "the last report shows a new best even if it can't be saved" {
  tab = open_on_the_brink(15, 2879)
  tab.set_storage_full(true)
  expect last_figures(play_on(tab)) == ["15 of 15", "Keeper of the Glacier", "15"]
}

test "a game that had ended counts toward the best when it's reopened" {
  var glacier = glacier_with([mouse_at("Pip", 800, 820, support: 0)], hour: 9)
  glacier.pass_hour()
  tab = open_with_tasks(glacier, [Task { summer: 1, mouse: 0, goal: :fatten(0), ribbon: 3 }])
  expect last_figures(tab) == ["1 of 15", "Ice Wanderer", "1"]
}

test "seed 21, left untended, ends after 2,704 hours with the ice empty" {
  set_time_limit(120s)
  tab = play_on(open_game(untended(21, 2703)))
  glacier = saved_glacier(tab)
  expect (glacier.season(), glacier.hour, glacier.ice.cracks.size) == (:over, 2704, 7)
  expect tab.is_visible("The ice is empty")
  expect last_figures(tab)[..2] == ["1 of 15", "Ice Wanderer"]
  expect tab.texts(css(".totals dt")) == ["On the ice", "Tumbles", "Born", "Lost"]
  expect tab.texts(css(".totals dd")) == ["0", "173", "4", "10"]
}

test "a summer begins playing at once, so a mouse can fall with no warning in its first hours" {
  set_time_limit(120s)
  tab = open_game(untended(16, 576))
  expect tab.is_visible("Summer 1 is over") and not tab.has_text(css(".stage"), "will roll")
  tab.click("Begin summer 2")
  expect becomes_true(2s, () => tab.is_visible("Plover fell into a crack."))
  plover = saved_glacier(tab).herd.mice.first_where(mouse => mouse.name == "Plover")
  expect plover?.trail.last()
    == Tumble { hour: 577, side: :southeast, to: Point { x: 1051, y: 313 } }
}
