import test_tabs { becomes_true, css, open_tab }
import ./helpers/driving { open_slow_tab, support_button }
import ./helpers/samples { glacier_with, mouse_at }
import ./helpers/saving { open_oldest_save, saved_glacier }

with test_tabs

test "a newcomer is welcomed once, and the guide stops the clock" {
  tab = open_tab("/")
  tab.click("Begin the summer")
  expect tab.is_visible("Pause")
  tab.click("Field guide")
  expect tab.is_visible("How to tend them")
  tab.click("Close")
  expect tab.is_visible("Play")
  tab.reload()
  expect not tab.is_visible("Begin the summer")
}

test "the first turn in README.md goes as it says" {
  set_time_limit(120s)
  tab = open_slow_tab()
  expect tab.texts(css(".play, .tools [aria-pressed=true]")) == ["Play", "Dust 10 left"]
  expect not tab.has_text(css(".prospect"), "Will topple south ")
  tab.click(support_button(:south))
  expect tab.is_visible("Dust 9 left") and tab.has_text(css(".prospect"), "Will topple south ")
  tab.type("Name its next piece", "Mo")
  tab.press("enter")
  expect tab.is_visible("Its next piece will be Mo.")
  tab.click("Begin the summer")
  expect becomes_true(20s, () => not saved_glacier(tab).herd.mice[0].trail.is_empty())
  expect saved_glacier(tab).herd.mice[0].trail[0].side == :south
}

test "every screen fits a phone" {
  tab = open_tab("/")
  tab.resize(360, 740)
  for screen in ["Glacier", "Travels", "Notebook"] {
    tab.click(screen)
    expect not tab.overflows_horizontally(css("html"))
  }
}

test "the page survives random use" {
  set_time_limit(120s)
  tab = open_oldest_save(
    glacier_with(
      [
        mouse_at("Pip", 800, 820, support: 3000),
        mouse_at("Mother", 500, 400, support: 0, grams: 240),
      ],
      hour: 560,
    )
  )
  tab.run_random_steps(60)
  expect tab.count(css("h1")) == 1
}

test "the guide explains the tasks, the ribbons and the advice" {
  tab = open_tab("/")
  tab.click("Field guide")
  for fact in [
    "15 points rounder, or at 70%",
    "gain 50 g",
    "8 days in a row",
    "15 ribbons",
    "thinnest patch most",
  ] {
    expect tab.has_text(css(".guide"), fact)
  }
}

test "the guide explains how to name a piece" {
  tab = open_tab("/")
  tab.click("Field guide")
  for fact in ["Name its next piece", "12 characters", "an empty one clears it", "lapses"] {
    expect tab.has_text(css(".guide"), fact)
  }
}
