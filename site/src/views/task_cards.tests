import test_tabs { BrowserTab, css, open_tab, wait }
import ../helpers/driving { click_spot, on_ice, open_slow_tab, pick_tool, play_for }
import ../helpers/samples { glacier_with, mouse_at, mouse_with, untended }
import ../helpers/saving { open_game, open_oldest_save, open_with_tasks, saved_glacier }
import ../rules/glacier { Glacier }

with test_tabs

fn cards(tab: BrowserTab) -> List<Text> { tab.texts(css(".tasks > *")) }

fn four_mice(hour: Int) -> Glacier {
  glacier_with(
    [
      mouse_with("Pip", 400, round: 44, milligrams: 90_000, green: 80),
      mouse_with("Tuft", 600, round: 44, milligrams: 150_000, green: 85),
      mouse_with("Burr", 800, round: 60, milligrams: 100_000, green: 90),
      mouse_with("Elm", 1000, round: 72, milligrams: 160_000, green: 85),
    ],
    hour: hour,
  )
}

fn open_on_new_summer() -> BrowserTab {
  glacier = four_mice(0)
  open_with_tasks(glacier, tasks.give_out(glacier.herd, 1))
}

test "each task shows its mouse, target, progress and tool, and watches its mouse when pressed" {
  tab = open_on_new_summer()
  expect cards(tab) == [
    "Pip Round off to 59% 44 of 59% Dust the advised side",
    "Burr Fatten to 150 g 0 of 50 g Water beside it",
    "Tuft Sit still for 8 days 0 of 192 hours Shade beside it",
  ]
  tab.click(css(".task", showing: "Burr"))
  expect tab.texts(css(".close-up h2")) == ["Burr oval"]
}

test "the glacier and all three tasks are in sight together, on a phone too" {
  (width, height) = each((360, 740), (1280, 800))
  tab = open_on_new_summer()
  tab.resize(width, height)
  boxes = tab.bounding_boxes(css(".task"))
  expect boxes.size == 3 and not tab.overflows_horizontally(css("html"))
  expect boxes.all(box => box.y + box.height <= F64(height))
}

test "a new herd has its tasks at once" {
  tab = open_tab("/")
  expect tab.count(css(".task")) == 3
  tab.click("New herd")
  tab.click("Leave them")
  tab.reload()
  expect tab.count(css(".task")) == 3
}

test "a split leaves the task with the name, and lowers the weight to reach" {
  tab = open_with_tasks(glacier_with([mouse_at("Mother", 500, 400, support: 0, grams: 222)]), [
    Task { summer: 1, mouse: 0, goal: :fatten(180_000) },
  ])
  expect cards(tab) == ["Mother Fatten to 230 g 42 of 50 g Water beside it"]
  play_for(tab, 250ms)
  expect cards(tab) == ["Mother Fatten to 152 g 42 of 50 g Water beside it"]
}

test "a task that's met, or whose mouse is lost, says so" {
  glacier = glacier_with([mouse_at("Pip", 800, 820, support: 0), mouse_at("Tuft", 400, 400)])
  tab = open_with_tasks(glacier, [
    Task { summer: 1, mouse: 0, goal: :round_off(70) },
    Task { summer: 1, mouse: 1, goal: :fatten(76_000) },
  ])
  play_for(tab, 250ms)
  expect cards(tab)
    == ["Pip Round off to 70% Failed, lost in a crack", "Tuft Fatten to 126 g Won a ribbon"]
}

test "a reload in the middle of a day keeps a sitter's count, and another tab shows it too" {
  set_time_limit(120s)
  tab = open_with_tasks(glacier_with([mouse_at("Pip", 800, 400)], hour: 576 + 120), [
    Task { summer: 2, mouse: 0, goal: :sit_still(89) },
  ])
  other = open_slow_tab()
  tab.click("Play")
  wait(2250ms)
  tab.reload()
  expect cards(tab) == ["Pip Sit still for 9 days 100 of 216 hours Shade beside it"]
  expect cards(other) == cards(tab)
}

test "an older save keeps its herd, and gets tasks from its next summer" {
  set_time_limit(120s)
  glacier = four_mice(3 * 576 - 1)
  tab = open_oldest_save(glacier)
  expect cards(tab) == ["Tasks begin next summer."] and saved_glacier(tab) == glacier
  tab.click("Play")
  wait(1s)
  tab.click("Begin summer 4")
  expect cards(tab)[2] == "Tuft Sit still for 11 days 0 of 264 hours Shade beside it"
}

test "an older save in its last summer isn't promised another" {
  expect cards(open_oldest_save(four_mice(4 * 576))) == ["Tasks begin with your next herd."]
}

test "a mouse that's round enough early on is told to stay so" {
  tab = open_with_tasks(glacier_with([mouse_with("Pip", 800, round: 65)], hour: 11 * 24), [
    Task { summer: 1, mouse: 0, goal: :round_off(59) },
  ])
  expect cards(tab) == ["Pip Round off to 59% 65 of 59% Dust to keep it so until winter"]
}

test "a shade over a sitter restarts its count only if it's still there as an hour passes" {
  set_time_limit(120s)
  (clicks, hours) = each((2, 13), (1, 0))
  contest = untended(21, 1968)
  willow =
    contest.glacier.herd.mice.first_where(mouse => mouse.name == "Willow") else panic("it's there")
  tab = open_game(contest)
  expect cards(tab)[2] == "Willow Sit still for 11 days 12 of 264 hours Shade beside it"
  pick_tool(tab, "Shade")
  for count in 1..=clicks {
    click_spot(tab, on_ice(willow.place().x - 20, willow.place().y))
    expect saved_glacier(tab).ice.shades.size == count % 2
  }

  play_for(tab, 250ms)
  expect saved_glacier(tab).hour == 1969
  expect cards(tab)[2] == "Willow Sit still for 11 days {hours} of 264 hours Shade beside it"
}
