import test_tabs { css, wait }
import ../helpers/driving {
  click_spot, is_moss, on_ice, pick_tool, play_for, support_button, watch,
}
import ../helpers/samples {
  cracks_all_round, glacier_with, mouse_at, thin_toward, tip_to_the_east, untended,
}
import ../helpers/saving { open_game, open_oldest_save, saved_glacier }
import ../rules/field { Point }
import ../rules/moss { Coat }
import ../rules/pedestal { Pedestal }

with test_tabs

test "the ring shows each side's support, and marks the weakest" {
  // The mouse needs 2,630, so 6,315 is halfway down from 10,000.
  tab = open_oldest_save(glacier_with([mouse_at("Pip", 800, 400, weak: :west, support: 6315)]))
  expect tab.texts(css(".support")) == ["100", "100", "100", "100", "100", "100", "50", "100"]
  expect tab.name_of(css(".weakest")) == "Tend the west side, 50% supported"
  expect tab.bounding_box(css(".weakest")).x < tab.bounding_box(support_button(:north)).x
  expect tab.is_visible("Will topple west in 2 days.")
}

test "the ring uses each tool on its own side, from the keyboard" {
  tab = open_oldest_save(glacier_with([mouse_at("Pip", 500, 400)]))
  expect tab.has_text(css(".prospect"), "Will topple north ")
  pick_tool(tab, "Shade")
  tab.press_in(support_button(:north), "enter")
  expect not tab.has_text(css(".prospect"), "north")
  pick_tool(tab, "Water")
  tab.press_in(support_button(:west), "enter")
  expect tab.has_text(css(".prospect"), "Will topple west ")
  pick_tool(tab, "Dust")
  tab.press_in(support_button(:southeast), "enter")
  expect tab.has_text(css(".prospect"), "Will topple southeast ")
  glacier = saved_glacier(tab)
  expect glacier.ice.shade_over(glacier.herd.mice[0].place()) is none
}

test "a click near a mouse, or on its name, shows its figures" {
  tab = open_oldest_save(glacier_with([
    mouse_at("Pip", 500, 400, grams: 90),
    mouse_at("Tuft", 1000, 400, support: 0),
  ]))
  play_for(tab, 250ms)
  pick_tool(tab, "Look")
  click_spot(tab, on_ice(1000, 440))
  expect tab.texts(css(".close-up :is(h2, dd)"))
    == ["Tuft round", "99%", "99%", "126 g", "1", "8 cm"]
  expect is_moss(tab.color_at(css("#lens"), 100.0, 150.0))
  tab.click("Pip")
  expect tab.texts(css(".close-up :is(h2, dd)")) == ["Pip round", "99%", "99%", "90 g", "0", "0 cm"]
}

test "both pieces of a split know each other" {
  tab = open_oldest_save(glacier_with([mouse_at("Mother", 500, 400, support: 0, grams: 240)]))
  play_for(tab, 250ms)
  child = saved_glacier(tab).herd.mice[1].name
  expect tab.texts(css(".roll :is(h2, button)")) == ["2 mice on the ice", "Mother", child]
  expect tab.is_visible("A founder, parent of {child}")
  tab.click(child)
  expect tab.is_visible("Split from Mother")
}

test "a mouse that's lost while it's watched leaves the list, and can't be tended" {
  tab = open_oldest_save(glacier_with([
    mouse_at("Pip", 800, 820, support: 0),
    mouse_at("Tuft", 400, 400),
  ]))
  play_for(tab, 250ms)
  expect tab.is_visible("Fell into a crack. Summer 1, day 1.") and tab.count(css(".support")) == 0
  expect tab.count(css(".advice, .legend")) == 0
  expect tab.texts(css(".roll :is(h2, button)")) == ["1 mouse on the ice", "Tuft"]
}

test "a mouse's shape and its greenness are told apart" {
  var coat = Coat(10_000)
  coat.patches[0].weight = 4000
  for i in 0..3 { coat.patches[i].green = 0 }

  tab = open_oldest_save(glacier_with([Mouse("Lumpy", 0, Point { x: 500, y: 400 }, coat)]))
  expect tab.texts(css(".close-up :is(h2, dd)"))
    == ["Lumpy lopsided", "40%", "75%", "114 g", "0", "0 cm"]
}

test "the advice is named, and marked on the ring" {
  tab = open_oldest_save(glacier_with([thin_toward(:west)]))
  expect tab.texts(css(".advice")) == ["To round it off, tip it east."]
  expect tab.name_of(css(".advised")) == "Tend the east side, 100% supported"
}

test "the advice steers round a crack, and says when there's no way round" {
  tab = open_oldest_save(glacier_with([thin_toward(:west)], ice: tip_to_the_east()))
  expect tab.texts(css(".advice")) == ["To round it off, tip it northeast."]
  expect tab.name_of(css(".advised")) == "Tend the northeast side, 100% supported"
  tab.close()

  trapped = open_oldest_save(glacier_with([thin_toward(:west)], ice: cracks_all_round()))
  expect trapped.texts(css(".advice")) == ["No advice: a tumble any way would end in a crack."]
  expect trapped.count(css(".advised")) == 0
}

test "the advice allows for a neighbor that would stop the roll short of a crack" {
  tab = open_oldest_save(
    glacier_with([thin_toward(:west), mouse_at("Tuft", 900, 460)], ice: tip_to_the_east())
  )
  expect tab.texts(css(".advice")) == ["To round it off, tip it east."]
}

test "the close-up explains a gold number that isn't on the side that will topple" {
  tab = open_oldest_save(glacier_with([mouse_at("Pip", 800, 400, weak: :south, support: 9900)]))
  expect tab.has_text(css(".prospect"), "Will topple north ")
  expect tab.name_of(css(".weakest")) == "Tend the south side, 98% supported"
  expect tab.texts(css(".legend li")) == [
    "Each number is the support left on a side.",
    "Gold is the weakest now. “Will topple” looks ahead, and another side may melt faster.",
    "A green ring marks the advised side.",
  ]
}

test "a neighbor hides the watched mouse if it's in front, and not if it's behind" {
  (y, is_green) = each((500, false), (340, true))
  var brown = Coat(10_500)
  for edit patch in brown.patches { patch.green = 0 }

  // From in front, it takes a tall pedestal to reach the middle of the lens.
  pedestal = Pedestal { supports: [if y > 400 { 3000 } else { 10_000 }; 8] }
  neighbor = Mouse("Brown", 0, Point { x: 800, y }, brown, pedestal)
  tab = open_oldest_save(glacier_with([mouse_at("Pip", 800, 400), neighbor]))
  middle = tab.bounding_box(css("#lens")).width / 2.0
  for across in [-12.0, 0.0, 12.0] {
    color = tab.color_at(css("#lens"), middle + across, middle + 5.0)
    expect (color.g > color.r) == is_green
  }
}

test "all eight numbers are disabled with Look in hand, and in winter" {
  set_time_limit(120s)
  (hour, tool, disabled) = each((0, "Look", 8), (576, "Dust", 8), (0, "Dust", 0))
  tab = open_game(untended(21, hour))
  pick_tool(tab, tool)
  expect Side.all.count(side => tab.is_disabled(support_button(side))) == disabled
}

test "the advice can point at a side where dust is refused" {
  set_time_limit(120s)
  tab = open_game(untended(16, 1056))
  watch(tab, "Olive")
  expect tab.texts(css(".advice")) == ["To round it off, tip it north."]
  tab.click(css(".advised"))
  expect tab.is_visible("That's off the bare ice.") and tab.is_visible("Dust 10 left")
}
