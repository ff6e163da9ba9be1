import test_tabs { TestColor, css, wait }
import ../helpers/driving {
  click_spot, color_at_spot, is_ice, is_moss, is_violet, label_of, on_ice, play_for, point_at_spot,
  watch, watched,
}
import ../helpers/samples { glacier_with, mouse_at, renamed, untended }
import ../helpers/saving {
  oldest_save_of, open_oldest_save, open_with_tasks, saved_glacier, store_save,
}
import ../rules/tasks { Task }

with test_tabs

fn is_red(color: TestColor) -> Bool { color.r > 180 and color.b < 80 }
fn is_navy(color: TestColor) -> Bool { color.r < 80 and color.b > 120 }

test "a mouse that's bound for a crack gets a warning and a red arrow, until dust turns it" {
  tab = open_oldest_save(glacier_with([mouse_at("Pip", 800, 805, support: 6400)]))
  expect tab.texts(css(".warnings > *")) == ["Pip will roll into a crack in 3 days"]
  expect is_red(color_at_spot(tab, on_ice(800, 874)))
    and is_ice(color_at_spot(tab, on_ice(876, 805)))
  click_spot(tab, on_ice(900, 805))
  expect tab.texts(css(".warnings > *")).is_empty()
  expect not is_red(color_at_spot(tab, on_ice(800, 874)))
    and is_navy(color_at_spot(tab, on_ice(876, 805)))
}

test "the soonest dangers are named, and one that's ignored comes true on the hour" {
  tab = open_oldest_save(glacier_with([
    mouse_at("Pip", 740, 810, support: 4000),
    mouse_at("Tuft", 860, 810, support: 2900),
    mouse_at("Burr", 800, 1000, weak: :north, support: 3400),
  ]))
  expect tab.texts(css(".warnings > *")) == [
    "Tuft will roll into a crack in 5 hours",
    "Burr will roll into a crack in 9 hours",
    "and 1 more",
  ]
  play_for(tab, 1s)
  expect saved_glacier(tab).herd.mice.map(mouse => mouse.is_lost) == [false, true, false]
  expect saved_glacier(tab).herd.mice[1].trail[0].hour == 4
}

test "an arrow that would lie on a neighbor is on its own mouse" {
  tab = open_oldest_save(glacier_with([
    mouse_at("Pip", 700, 400, weak: :east, support: 4000),
    mouse_at("Tuft", 800, 440),
  ]))

  // On flat ice, a ball's middle shows over the place that's 4 or 5 cm north of it.
  expect is_navy(color_at_spot(tab, on_ice(702, 353)))
    and is_moss(color_at_spot(tab, on_ice(776, 400)))
}

test "only a mouse with a task this summer has a violet ring" {
  mice = [mouse_at("Pip", 500, 400), mouse_at("Tuft", 800, 400), mouse_at("Burr", 1100, 400)]
  tab = open_with_tasks(glacier_with(mice, hour: 576), [
    Task { summer: 1, mouse: 0, goal: :round_off(70) },
    Task { summer: 2, mouse: 1, goal: :round_off(70) },
  ])
  expect [500, 800, 1100].map(x => is_violet(color_at_spot(tab, on_ice(x - 66, 400))))
    == [false, true, false]
}

test "on a phone, two warnings move nothing, and leave the north edge to be seen and pressed" {
  set_time_limit(120s)
  (width, height, name_size) = each((390, 800, 38.0), (932, 430, 20.0))
  tab = open_oldest_save(glacier_with([
    mouse_at("Pip", 720, 805, support: 9000),
    mouse_at("Tuft", 880, 805, support: 9000),
    mouse_at("Little Mossy", 650, 50, grams: 215),
    mouse_at("Burr", 950, 50, grams: 215),
  ]))
  tab.resize(width, height)
  wait(1s)
  point_at_spot(tab, on_ice(720, 858))
  before = tab.bounding_boxes(css("#glacier, .toolbar"))
  expect tab.count(css(".warnings button")) == 0
  for x in [720, 880] { click_spot(tab, on_ice(x, 858)) }

  warnings = tab.bounding_boxes(css(".warnings button"))
  expect warnings.size == 2
    and warnings.all(box => box.height > 0.0 and not box.overlaps(before[0]))
  expect tab.bounding_boxes(css("#glacier, .toolbar")) == before

  tab.press("4")
  glacier = saved_glacier(tab)
  names = ["Little Mossy", "Burr"]
  north = names.map(name => label_of(glacier, name, size: name_size))
  for spots in [north.map(label => label.ball), north.map(label => label.name)] {
    for i, name in names {
      click_spot(tab, spots[i])
      expect watched(tab) == name
    }
  }
}

test "in seed 21, the warnings leave Plover and its name to be seen and pressed" {
  set_time_limit(180s)
  ivy = each("Ivy", "Little Mossy")
  contest = untended(21, 1968)
  glacier = renamed(contest.glacier, "Ivy", ivy)
  tab = open_with_tasks(glacier, contest.tasks)
  tab.press("4")
  for (width, height) in [(900, 700), (960, 1000), (1024, 768), (1366, 650), (1280, 800)] {
    tab.resize(width, height)
    watch(tab, "Gorse")
    click_spot(tab, label_of(glacier, "Plover").name)
    expect watched(tab) == "Plover"
    ice = tab.bounding_box(css("#glacier"))
    expect not tab.bounding_boxes(css(".warnings > *")).any(box => box.overlaps(ice))
    tab.click(css(".warnings button", showing: ivy))
    expect watched(tab) == ivy
  }

  boxes = tab.bounding_boxes(css("#glacier, .toolbar, .task"))
  expect boxes.size == 5 and boxes.all(box => box.y >= 0.0 and box.y + box.height <= 800.0)
}

// A name can go anywhere in the picture, so no part of that is safe to cover.
test "at any size, warnings lie over nothing, and move nothing as they come" {
  set_time_limit(180s)
  doomed = glacier_with([
    mouse_at("Little Mossy", 740, 810, support: 4000),
    mouse_at("WWWWWWWWWWWW", 860, 810, support: 4000),
    mouse_at("Burr", 800, 1000, weak: :north, support: 6000),
  ])
  calm = glacier_with([mouse_at("Pip", 500, 400)])
  tab = open_oldest_save(calm)
  others = css("#glacier, [role=tab], .page > header, .toolbar, .tasks, aside")
  for (width, height) in [
    (320, 640), (667, 375), (895, 700), (896, 700), (932, 430), (959, 700), (960, 479), (960, 480),
    (1100, 900), (1200, 752), (1280, 800), (2000, 500), (1920, 1080),
  ] {
    tab.resize(width, height)
    store_save(tab, oldest_save_of(calm))
    expect tab.count(css(".warnings > *")) == 0
    before = tab.bounding_boxes(css("#glacier, .toolbar"))
    store_save(tab, oldest_save_of(doomed))
    expect tab.bounding_boxes(css("#glacier, .toolbar")) == before

    (warnings, rest) =
      (tab.bounding_boxes(css(".warnings, .warnings > *")), tab.bounding_boxes(others))
    expect warnings.size == 4 and not warnings.any(box => rest.any(other => box.overlaps(other)))
    expect not tab.overflows_horizontally(css(".warnings, .warnings > *"))
  }
}
