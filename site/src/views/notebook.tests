import test_tabs { css, open_tab, wait }
import ../helpers/driving { play_for }
import ../helpers/samples { glacier_with, mouse_at, renamed, untended }
import ../helpers/saving { open_game, open_oldest_save, open_with_tasks, saved_glacier }
import ../rules/tasks { Task }

with test_tabs

test "a split and a loss are announced, and everyone stays in the notebook after a reload" {
  tab = open_oldest_save(glacier_with([
    mouse_at("Mother", 500, 400, support: 0, grams: 240),
    mouse_at("Pip", 800, 820, support: 2700),
  ]))
  play_for(tab, 500ms)
  child = saved_glacier(tab).herd.mice[2].name
  split = "Mother split into Mother (156 g) and {child} (84 g)."
  expect tab.is_visible(split) and tab.is_visible("Pip fell into a crack.")

  tab.reload()
  tab.click("Notebook")
  expect tab.texts(css(".journal li"))
    == ["Summer 1, day 1 Pip fell into a crack.", "Summer 1, day 1 {split}"]
  expect tab.texts(css("tbody tr:has(button)")) == [
    "Mother Founder round 156 99 10 0",
    "Pip Founder lost 126 99 6 0",
    "{child} Mother round 84 99 0 0",
  ]
  tab.click(css("tbody button", text: "Pip"))
  expect tab.is_visible("Fell into a crack. Summer 1, day 1.")
}

test "an empty journal says what will go in it" {
  tab = open_oldest_save(glacier_with([mouse_at("Pip", 500, 400)]))
  tab.click("Notebook")
  expect tab.has_text(css(".journal"), "When a mouse of 220 g lands, it splits")
}

test "a ribbon is announced once, and stays with its mouse after that's lost" {
  set_time_limit(120s)
  mice = [mouse_at("Tuft", 400, 400), mouse_at("Pip", 800, 820, support: 2900)]
  tab = open_with_tasks(glacier_with(mice, hour: 576 + 14 * 24), [
    Task { summer: 1, mouse: 1, goal: :fatten(50_000), ribbon: 30 },
    Task { summer: 2, mouse: 0, goal: :round_off(70) },
    Task { summer: 2, mouse: 1, goal: :fatten(76_000) },
  ])
  play_for(tab, 2s)
  news = "Pip won summer 2's ribbon for fattening."
  expect tab.count(css(".toast"), showing: news) == 1 and tab.count(css(".ribbon")) == 0

  tab.reload()
  tab.click("Notebook")
  expect tab.texts(css(".journal li")) == [
    "Summer 2, day 15 Pip fell into a crack.",
    "Summer 2, day 15 {news}",
    "Summer 1, day 2 Pip won summer 1's ribbon for fattening.",
  ]
  expect tab.texts(css("tbody tr:has(button) > :last-child")) == ["0", "2"]
  tab.click(css("tbody button", text: "Pip"))
  expect tab.texts(css(".close-up .ribbon"))
    == ["Ribbon for fattening, summer 1", "Ribbon for fattening, summer 2"]
}

test "a ribbon is kept when its tab is left playing in the background" {
  set_time_limit(120s)
  first = open_with_tasks(glacier_with([mouse_at("Pip", 800, 400)], hour: 200), [
    Task { summer: 1, mouse: 0, goal: :sit_still(191) },
  ])
  first.click("Play")
  wait(1s)
  first.hide()
  expect open_tab("/").is_visible("Ribbon for sitting still, summer 1")
}

test "on a laptop, the whole table fits beside the journal" {
  tab = open_oldest_save(glacier_with([mouse_at("Dumpling", 500, 400)]))
  tab.resize(1280, 800)
  tab.click("Notebook")
  (last, journal) =
    (tab.bounding_box(css("thead th:last-child")), tab.bounding_box(css(".journal")))
  expect last.x + last.width <= journal.x
}

test "on a laptop, every heading is whole, even while it sorts the table" {
  set_time_limit(120s)
  tab = open_oldest_save(glacier_with([mouse_at("Dumpling", 500, 400)]))
  tab.resize(1280, 800)
  tab.click("Notebook")
  headings = ["Name", "Parent", "State", "Grams", "% green", "Trail, cm", "Ribbons"]
  expect headings.filter(heading => tab.overflows_horizontally(css("th span", text: heading))) == []
  for heading in headings {
    tab.click(css("th button", text: heading))
    expect not tab.overflows_horizontally(css("th span", text: heading))
  }
}

test "the widest names stay inside their columns, down to the last row of the largest herd" {
  set_time_limit(120s)
  var glacier = glacier_with(List.filled_by(75, id => {
    (name, grams) = ("WWWWWWWWWW{id.zero_pad(2)}", if id == 74 { u16(240) } else { 20 })
    mouse_at(name, 120 + id % 12 * 120, 60 + id / 12 * 110, support: 0, grams: grams)
  }))

  glacier.name_next_piece(74, "MMMMMMMMMMMM")
  glacier.pass_hour()
  tab = open_oldest_save(glacier)
  tab.click("Notebook")
  for _ in 0..2 {
    tab.scroll_by(css(".census"), 0.0, 9000.0)
    wait(1s)
  }

  table = tab.bounding_box(css(".census"))
  for name in ["MMMMMMMMMMMM", "WWWWWWWWWW74"] {
    cell = css("tr[aria-rowindex='77'] :is(td, th):has(.name)", text: name)
    expect not tab.overflows_horizontally(cell) and tab.bounding_box(cell).overlaps(table)
  }
}

test "every entry in the journal begins under its date, and keeps the spaces in a name" {
  set_time_limit(120s)
  contest = untended(21, 1968)
  var widths = List<F64>()
  for name in ["Nook", "Mo Mo", "Mo  Mo"] {
    glacier = renamed(contest.glacier, "Nook", name)
    tab = open_with_tasks(glacier, contest.tasks)
    tab.click("Notebook")
    expect ["split", "loss", "ribbon"].all(kind => tab.count(css(".journal .{kind}")) > 0)

    // One that wraps has a box from the margin, wherever it began, so this gives each a single
    // line.
    tab.resize(800, 800)
    (dates, entries) =
      (tab.bounding_boxes(css(".journal small")), tab.bounding_boxes(css(".journal span")))
    expect entries.all(box => box.height < 25.0)
    expect entries.map(box => box.x) == dates.map(box => box.x)
    widths.push(
      tab.bounding_box(
        css(".journal span", text: "{name.replace("  ", " ")} fell into a crack.")
      ).width
    )
    tab.close()
  }

  expect widths[2] > widths[1] + 2.0
}

test "one press on Grams puts the lightest mouse first" {
  set_time_limit(120s)
  tab = open_game(untended(21, 1968))
  tab.click("Notebook")
  tab.click(css("th button", text: "Grams"))
  expect tab.texts(css("tbody button")) == [
    "Ivy", "Gorse", "Dumpling", "Alder", "Willow", "Zinnia", "Gannet", "Fennel", "Nook", "Plover",
  ]
  grams = tab.texts(css("tbody tr:has(button) > :nth-child(4)"))
  expect (grams[0], grams[1], grams[9]) == ("84", "115", "203")
}
