import test_tabs { css }
import ../scenes { glacier_with, mouse_at, open_on, play_for, saved_glacier }

with test_tabs

test "a split and a loss are announced, and everyone stays in the notebook after a reload" {
  tab = open_on(glacier_with([
    mouse_at("Mother", 500, 400, support: 0, grams: 240),
    mouse_at("Pip", 800, 820, support: 2700),
  ]))
  play_for(tab, 500ms)
  child = saved_glacier(tab).herd.mice[2].name
  split = "Mother split into Mother (156 g) and {child} (84 g)."
  expect tab.is_visible(split) and tab.is_visible("Pip fell into a crack.")

  tab.reload()
  tab.click("Notebook")
  expect tab.texts(css(".journal li"))
    == ["Summer 1, day 1 Pip fell into a crack.", "Summer 1, day 1 {split}"]
  expect tab.texts(css("tbody tr:has(button)")) == [
    "Mother Founder round 156 99 10",
    "Pip Founder lost 126 99 6",
    "{child} Mother round 84 99 0",
  ]
  tab.click(css("tbody button", text: "Pip"))
  expect tab.is_visible("Fell into a crack. Summer 1, day 1.")
}

test "an empty journal says what will go in it" {
  tab = open_on(glacier_with([mouse_at("Pip", 500, 400)]))
  tab.click("Notebook")
  expect tab.has_text(css(".journal"), "When a mouse of 220 g lands, it splits")
}
