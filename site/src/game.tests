import json
import test_tabs { BrowserTab, css, open_blank_tab, open_tab, wait }
import ./helpers/driving {
  click_spot, color_at_spot, is_ice, is_moss, on_ice, open_slow_tab, play_for,
}
import ./helpers/samples { after_tumbles, glacier_with, mouse_at }
import ./helpers/saving { oldest_save_of, open_oldest_save, saved_glacier, store_save }
import ./rules/mouse { Mouse }

with test_tabs

test "time passes only while the game is played, and four times as fast in a hurry" {
  set_time_limit(120s)
  tab = open_oldest_save(glacier_with([mouse_at("Pip", 800, 400)]))
  wait(5s)
  expect tab.texts(css("#date, #weather")) == ["Summer 1, day 1", "Clear, with a warm north wind"]
  play_for(tab, 6s)
  expect tab.texts(css("#date")) == ["Summer 1, day 2"]
  tab.click("Hurry")
  play_for(tab, 3s)
  expect tab.texts(css("#date")) == ["Summer 1, day 4"]
}

test "a mouse is drawn where it lies, before and after it tumbles" {
  tab = open_oldest_save(glacier_with([mouse_at("Pip", 800, 400, weak: :east, support: 2700)]))
  expect is_moss(color_at_spot(tab, on_ice(790, 350)))
    and is_ice(color_at_spot(tab, on_ice(890, 350)))
  play_for(tab, 1s)
  expect is_ice(color_at_spot(tab, on_ice(790, 350)))
    and is_moss(color_at_spot(tab, on_ice(890, 350)))
}

test "a mouse that falls into a crack sinks out of sight" {
  tab = open_oldest_save(glacier_with([
    mouse_at("Pip", 800, 820, support: 2700),
    mouse_at("Tuft", 400, 400),
  ]))
  play_for(tab, 1s)
  expect tab.name_of(css("#glacier")) == "The glacier, with 1 mouse on it"
  expect is_ice(color_at_spot(tab, on_ice(800, 840)))
    and color_at_spot(tab, on_ice(800, 920)).r < 60
}

test "a reload in the middle of a day loses nothing, and waits to be played" {
  tab = open_oldest_save(glacier_with([mouse_at("Pip", 800, 400)], hour: 48))
  tab.click("Play")
  wait(2250ms)
  tab.reload()
  expect saved_glacier(tab).hour == 48 + 11
  expect tab.texts(css("#date")) == ["Summer 1, day 3"] and tab.is_visible("Play")
}

test "when two tabs play at once, one stops and follows the other" {
  first = open_oldest_save(glacier_with([mouse_at("Pip", 800, 400)], hour: 12))
  second = open_slow_tab()
  first.click("Hurry")
  first.click("Play")
  second.click("Play")
  wait(1500ms)
  expect first.is_visible("Pause") and second.is_visible("Play")
  expect second.texts(css("#date")) == ["Summer 1, day 2"]
}

test "two tabs that take turns with the tools each keep the other's work" {
  set_time_limit(120s)
  first = open_oldest_save(glacier_with([mouse_at("Pip", 800, 400)]))
  second = open_slow_tab()
  click_spot(first, on_ice(720, 400))
  expect second.has_text(css(".prospect"), "Will topple west ")
  click_spot(second, on_ice(1200, 600))
  expect first.is_visible("Dust 8 left") and saved_glacier(first).ice.dust.size == 2
}

test "a split is kept when its tab is left playing in the background" {
  set_time_limit(120s)
  first = open_oldest_save(glacier_with([mouse_at("Mother", 500, 400, support: 0, grams: 240)]))
  first.click("Play")
  wait(1s)
  expect first.is_visible("2 mice on the ice")
  first.hide()
  expect open_tab("/").is_visible("2 mice on the ice")
}

test "a long gap between frames doesn't rush the herd on" {
  set_time_limit(120s)
  tab = open_oldest_save(glacier_with([mouse_at("Pip", 800, 400)]))
  tab.set_frame_rate(1)
  play_for(tab, 5s)

  // Each of the five gaps counts as a quarter of a second, and an hour takes a fifth.
  expect saved_glacier(tab).hour == 6
}

test "a new herd can replace a larger one while its youngest is watched" {
  tab = open_oldest_save(
    glacier_with(List.filled_by(7, i => mouse_at("Pip {i}", 400 + 150 * i, 400)))
  )
  tab.click("Pip 6")
  tab.click("New herd")
  tab.click("Leave them")
  wait(1s)
  expect tab.has_text(css(".close-up h2"), saved_glacier(tab).herd.mice[0].name)
}

// Another tab saves this as a herd of its own.
fn save_as_new_herd(tab: BrowserTab, other: Glacier) {
  store_save(tab, oldest_save_of(other).replace(`"seed":8`, `"seed":9`))
  wait(1s)
}

test "the close-up doesn't jump to a new herd's first piece" {
  tab = open_oldest_save(glacier_with([mouse_at("Pip", 500, 400), mouse_at("Tuft", 900, 400)]))
  tab.click("Tuft")
  save_as_new_herd(tab, glacier_with([mouse_at("Mother", 500, 400, support: 0, grams: 240)]))
  play_for(tab, 250ms)
  expect tab.is_visible("2 mice on the ice") and tab.texts(css(".close-up h2")) == ["Mother round"]
}

test "a new herd looks as it would in a new tab, whatever was chosen for the old one" {
  set_time_limit(120s)
  screen = each("Glacier", "Travels", "Notebook")
  herd = [mouse_at("Pip", 500, 400), mouse_at("Tuft", 900, 400)]
  tab = open_oldest_save(glacier_with(herd, hour: 72))
  tab.click("Tuft")
  tab.click(screen)
  if screen == "Travels" { tab.type("Days shown", "1") }
  save_as_new_herd(tab, glacier_with(herd, hour: 96))
  shown = tab.texts(css("main, aside"))
  tab.reload()
  tab.click(screen)
  expect tab.texts(css("main, aside")) == shown
}

test "a split is announced once" {
  tab = open_oldest_save(glacier_with([mouse_at("Mother", 500, 400, support: 0, grams: 240)]))
  play_for(tab, 250ms)
  news = "Mother split into Mother (156 g) and {saved_glacier(tab).herd.mice[1].name} (84 g)."
  expect tab.is_visible(news)
  tab.reload()
  tab.set_frame_rate(4)
  play_for(tab, 1s)
  expect saved_glacier(tab).hour > 1 and not tab.is_visible(news)
}

test "a damaged save gives way to a new herd" {
  tab = open_blank_tab()
  store_save(tab, `{"glacier": {"seed": 8}}`)
  tab.visit("/")
  expect tab.name_of(css("#glacier")) == "The glacier, with 6 mice on it"
}

test "a save that no game could have written gives way to a new herd" {
  set_time_limit(120s)
  real = glacier_with([mouse_at("Pip", 800, 400)])
  (from, to) = each(
    (`"weight":10500`, `"weight":4294967295`),
    (json.encode(real.herd), `{"mice": [], "founder_count": 0, "splits": []}`),
  )
  tab = open_blank_tab()
  store_save(tab, oldest_save_of(real).replace(from, to))
  tab.visit("/")
  expect tab.name_of(css("#glacier")) == "The glacier, with 6 mice on it"
}

test "the forecast and the summers' bars keep up with the days" {
  set_time_limit(120s)
  tab = open_oldest_save(glacier_with([mouse_at("Pip", 1200, 400)], hour: 576))
  tab.click("Hurry")
  play_for(tab, 8s)
  expect tab.has_text(css(".prospect"), "Will topple")
  expect [1, 2, 3].map(
    summer => tab.attribute(css("[aria-label='Summer {summer}']"), "value") else ""
  ) == ["576", "160", "0"]
}

fn long_lost_founder() -> Mouse { after_tumbles(mouse_at("Pip", 800, 820), [(3, :south)]) }

test "an older save opens unchanged, and watches the first mouse that's on the ice" {
  mice = [long_lost_founder(), mouse_at("Tuft", 500, 400), mouse_at("Burr", 900, 400)]
  older = glacier_with(mice, hour: 2 * 576 + 10 * 24)
  tab = open_oldest_save(older)
  expect tab.texts(css("#date, .tasks, .close-up h2"))
    == ["Summer 3, day 11", "Tasks begin next summer.", "Tuft round"]

  // A tool makes the page write its game back.
  click_spot(tab, on_ice(1300, 700))
  expect saved_glacier(tab).ice.dust.size == 1 and saved_glacier(tab).herd == older.herd
}

test "another tab's herd is watched from its first mouse on the ice, or else its first" {
  tab = open_oldest_save(glacier_with([long_lost_founder()], hour: 48))
  expect tab.texts(css(".close-up h2")) == ["Pip round"]
  save_as_new_herd(tab, glacier_with([long_lost_founder(), mouse_at("Tuft", 500, 400)], hour: 48))
  expect tab.texts(css(".close-up h2")) == ["Tuft round"]
}
