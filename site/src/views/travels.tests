import test_tabs { BrowserTab, TestColor, css, wait }
import ../helpers/driving { color_on_map }
import ../helpers/samples { after_tumbles, glacier_with, mouse_at, untended }
import ../helpers/saving { oldest_save_of, open_game, open_oldest_save, store_save }
import ../paint/brush

with test_tabs

// Pip has gone 8 cm east, and Tuft 8 cm south.
fn open_map() -> BrowserTab {
  var glacier = glacier_with([
    mouse_at("Pip", 550, 450, weak: :east, support: 0),
    mouse_at("Tuft", 1050, 450, support: 0),
  ])
  glacier.pass_hour()
  tab = open_oldest_save(glacier)
  tab.click("Travels")
  tab
}

type Ink = blank | green | orange

fn ink_at(tab: BrowserTab, x: F64, y: F64) -> Ink {
  color = color_on_map(tab, x, y)
  if color.b > 170 { :blank } else if color.g > color.r { :green } else { :orange }
}

test "the map has each mouse's trail in its family's color, and can be wound back" {
  tab = open_map()
  expect (ink_at(tab, 585.0, 450.0), ink_at(tab, 515.0, 450.0)) == (:green, :blank)
  expect (ink_at(tab, 1050.0, 530.0), ink_at(tab, 1130.0, 450.0)) == (:orange, :blank)
  tab.type("Days shown", "0")
  expect tab.is_visible("After 0 days")
  expect (ink_at(tab, 1050.0, 450.0), ink_at(tab, 1050.0, 530.0)) == (:orange, :blank)
}

test "a trail turns at each tumble, and winds back a day at a time" {
  pip = after_tumbles(mouse_at("Pip", 550, 450), [(10, :east), (30, :south), (50, :east)])
  tab = open_oldest_save(glacier_with([pip], hour: 72))
  tab.click("Travels")
  legs = [(590.0, 450.0), (630.0, 490.0), (670.0, 530.0)]
  expect legs.map(((x, y)) => ink_at(tab, x, y)) == [:green, :green, :green]
  expect ink_at(tab, 590.0, 490.0) == :blank
  tab.type("Days shown", "1")
  expect legs.map(((x, y)) => ink_at(tab, x, y)) == [:green, :blank, :blank]
}

test "a winter's crack isn't on the map of the summer before" {
  var glacier = glacier_with([mouse_at("Pip", 550, 450)], hour: 575)
  glacier.pass_hour()
  glacier.thaw()
  tab = open_oldest_save(glacier)
  tab.click("Travels")

  // This is beside its label. A crack is hatched in gray, and the paper and its grid are cream.
  crack = glacier.ice.cracks[1]
  (north, south) = crack.lips_at(crack.middle.x + 100)
  (across_a_stroke, y) =
    (List.filled_by(7, i => F64(crack.middle.x + 97 + i)), F64(north + south) / 2.0)
  expect across_a_stroke.any(x => color_on_map(tab, x, y).r < 200)
  tab.type("Days shown", "23")
  expect across_a_stroke.all(x => color_on_map(tab, x, y).r > 225)
}

test "the map can be saved as a picture" {
  tab = open_map()
  tab.click("Save the map")
  wait(1s)
  expect tab.downloads().map(file => (file.name, file.body[1..4].utf8_lossy()))
    == [("slow-travels.png", "PNG")]
}

test "turning to the map stops the clock" {
  tab = open_oldest_save(glacier_with([mouse_at("Pip", 550, 450)]))
  tab.click("Play")
  tab.click("Travels")
  expect tab.is_visible("Play")
}

test "a piece has its parent's color, and isn't on the map before it split off" {
  var glacier =
    glacier_with([mouse_at("Pip", 550, 450), mouse_at("Mother", 1050, 450, support: 0, grams: 240)])
  glacier.pass_hour()
  place = glacier.herd.mice[2].place().vector()
  tab = open_oldest_save(glacier)
  tab.click("Travels")
  expect ink_at(tab, place.x, place.y) == :orange
  tab.type("Days shown", "0")
  expect ink_at(tab, place.x, place.y) == :blank
}

test "a lost mouse has no cross until the day that it fell" {
  var glacier = glacier_with([mouse_at("Pip", 800, 820, support: 0), mouse_at("Tuft", 400, 400)])
  glacier.pass_hour()
  tab = open_oldest_save(glacier)
  tab.click("Travels")

  // A burr is solid, but a cross has bare paper between its arms.
  expect (ink_at(tab, 800.0, 880.0), ink_at(tab, 812.0, 880.0)) == (:green, :blank)
  tab.type("Days shown", "0")
  expect ink_at(tab, 812.0, 820.0) == :green
}

test "a winter's crack isn't on the map of the last day before it" {
  var glacier = glacier_with([mouse_at("Pip", 550, 450)], hour: 575)
  for _ in 0..2 {
    glacier.pass_hour()
    glacier.thaw()
  }

  tab = open_oldest_save(glacier)
  tab.click("Travels")
  tab.type("Days shown", "24")
  crack = glacier.ice.cracks[1]
  (north, south) = crack.lips_at(crack.middle.x + 100)
  for x in crack.middle.x + 97..crack.middle.x + 104 {
    expect color_on_map(tab, F64(x), F64(north + south) / 2.0).r > 225
  }
}

fn saved_map(tab: BrowserTab) -> List<u8> {
  tab.click("Save the map")
  wait(1s)
  (tab.downloads().last() else panic("it was just saved")).body
}

test "a map that's wound back to a day is the one that the keeper had on that day" {
  set_time_limit(120s)
  day = each(23, 24, 25)
  var glacier = glacier_with(
    [
      mouse_at("Mother", 500, 400, support: 5000, grams: 240),
      mouse_at("Pip", 800, 820, support: 4000),
    ],
    hour: 22 * 24,
  )
  var on_that_day = copy glacier
  while glacier.hour < 32 * 24 {
    glacier.thaw()
    glacier.pass_hour()
    if glacier.hour == day * 24 { on_that_day = glacier }
  }

  expect glacier.herd.splits.size == 1 and glacier.herd.mice[1].is_lost
  tab = open_oldest_save(on_that_day)
  tab.click("Travels")
  original = saved_map(tab)
  store_save(tab, oldest_save_of(glacier))
  tab.type("Days shown", "{day}")
  is_same = saved_map(tab) == original
  expect is_same
}

test "in seed 37, Sorrel's mark is clear of Whin's name" {
  set_time_limit(120s)
  contest = untended(37, 2880)
  sorrel =
    contest.glacier.herd.mice.first_where(mouse => mouse.name == "Sorrel") else panic("it's there")
  tab = open_game(contest)
  tab.click("Travels")
  place = sorrel.place().vector()
  for (x, y) in [(0.0, 0.0), (-9.0, 0.0), (9.0, 0.0), (0.0, -9.0), (-6.0, 8.0), (6.0, 8.0)] {
    expect color_on_map(tab, place.x + x, place.y + y)
      == TestColor { r: 156, g: 61, b: 120, a: 255 }
  }
}

test "in seed 1, Dill's name and Rowan's each have a line to the spot where they fell" {
  set_time_limit(120s)
  contest = untended(1, 2880)
  fallen = contest.glacier.herd.mice.filter(mouse => mouse.name is "Dill" | "Rowan")
  expect fallen[0].place().distance(fallen[1].place()) < 5.0
  tab = open_game(contest)
  tab.click("Travels")

  // Going round the spot crosses each line once. Only their ink is dark in all three colors.
  is_inked = List.filled_by(120, i => {
    spot = fallen[0].place().vector() + brush.heading(F64(i) * 0.05236) * 30.0
    color = color_on_map(tab, spot.x, spot.y)
    color.r < 150 and color.g < 140 and 40 < color.b < color.g < color.r
  })

  expect List.filled_by(120, i => is_inked[i] and not is_inked[(i + 1) % 120]).count(it => it) == 2
}
