import test_tabs { BrowserTab, css, open_tab, wait }
import vectors { vec2 }
import ../helpers/driving { color_at_spot, color_on_map, label_of, open_slow_tab, play_for, watch }
import ../helpers/samples { glacier_with, mouse_at, renamed, untended }
import ../helpers/saving {
  oldest_save_of, open_game, open_oldest_save, open_with_tasks, saved_glacier, store_save,
}
import ../rules/mouse { Mouse }
import ../rules/tasks { Task }

with test_tabs

const box = "Name its next piece"

// This glacier's list begins with Wren.
fn open_with(mice: [Mouse]) -> BrowserTab { open_oldest_save(glacier_with(mice, seed: 163)) }

// It's heavy enough to split, and lands in the first hour unless it has more support.
fn heavy(name: Str, x: Int, support: Int = 0) -> Mouse {
  mouse_at(name, x, 400, support: support, grams: 222)
}

fn choose(tab: BrowserTab, name: Str) {
  tab.type(box, name)
  tab.press_in(box, "enter")
}

fn news(tab: BrowserTab) -> List<Text> { tab.texts(css(".name-box p")) }

fn pieces(tab: BrowserTab) -> List<Text> {
  herd = saved_glacier(tab).herd
  herd.splits.map(
    split => "{herd.mice[split.child.id].name} from {herd.mice[split.parent.id].name}"
  )
}

test "a piece is born with the name that was chosen, which uses the choice up" {
  set_time_limit(120s)
  tab = open_with([heavy("Pip", 500)])
  expect news(tab) == []
  choose(tab, "  Björk ")
  expect news(tab) == ["Its next piece will be Björk."]
  play_for(tab, 250ms)
  expect news(tab) == [] and tab.value(box) == ""
  watch(tab, "Björk")
  expect tab.is_visible("Split from Pip") and news(tab) == []
  tab.click("Notebook")
  expect tab.texts(css(".journal li"))
    == ["Summer 1, day 1 Pip split into Pip (144 g) and Björk (78 g)."]
  expect tab.texts(css("tbody button")) == ["Pip", "Björk"]
}

test "the name that a piece would have had goes to the next with none chosen" {
  set_time_limit(120s)
  (typed, born) = each(("", "Wren from Pip"), ("Björk", "Björk from Pip, Wren from Tuft"))
  tab = open_with([heavy("Pip", 500), heavy("Tuft", 1100, support: 3300)])
  choose(tab, typed)
  play_for(tab, if typed == "" { 250ms } else { 3s })
  expect pieces(tab).join(", ") == born
}

test "each mouse has its own choice, whichever splits first" {
  set_time_limit(120s)
  (support, born, left) = each(
    (10_000, "Snorri from Tuft", "Its next piece will be Mo."),
    (0, "Mo from Pip, Snorri from Tuft", ""),
  )
  tab = open_with([heavy("Pip", 500, support: support), heavy("Tuft", 1100)])
  choose(tab, "Mo")
  watch(tab, "Tuft")
  tab.type(box, "Snorri")
  tab.click("Choose")
  play_for(tab, 250ms)
  watch(tab, "Pip")
  expect (pieces(tab).join(", "), news(tab).join(", ")) == (born, left)
}

test "a long name is refused, a new one replaces the old, and only spaces clear it" {
  set_time_limit(120s)
  tab = open_with([mouse_at("Pip", 500, 400)])
  choose(tab, "Mo")
  choose(tab, "Little Mosses")
  expect news(tab) == ["A name can't have more than 12 characters.", "Its next piece will be Mo."]
  expect tab.value(box) == "Little Mosses"
  choose(tab, "Little Mossy")
  tab.press_in(box, "enter")
  expect news(tab) == ["Its next piece will be Little Mossy."]
  choose(tab, "   ")
  expect news(tab) == [] and saved_glacier(tab).herd.mice[0].next_name is none
}

test "a name that's taken is refused, and what was typed doesn't follow to another mouse" {
  set_time_limit(120s)
  tab = open_with([mouse_at("Pip", 500, 400), mouse_at("Tuft", 900, 400)])
  choose(tab, "Mo")
  watch(tab, "Tuft")
  choose(tab, "Pip")
  expect news(tab) == ["A mouse in your notebook already has that name."]
  choose(tab, "Mo")
  expect news(tab) == ["That name is waiting for another mouse's piece."]
  tab.type(box, "Snor")
  watch(tab, "Pip")
  expect news(tab) == ["Its next piece will be Mo."] and tab.value(box) == "Mo"
}

test "a choice waits through a winter, a reload and a landing with no room" {
  set_time_limit(180s)

  // Tuft hems Pip into the corner, until it rolls away.
  var glacier = glacier_with(
    [
      mouse_at("Pip", 50, 50, weak: :north, support: 3140, grams: 225),
      mouse_at("Tuft", 135, 135, weak: :southeast, support: 4000),
    ],
    hour: 575,
  )
  glacier.pass_hour()
  tab = open_oldest_save(glacier)
  choose(tab, "Mo")
  tab.reload()
  tab.set_frame_rate(4)
  expect tab.is_visible("Summer 1 is over") and news(tab) == ["Its next piece will be Mo."]

  tab.click("Begin summer 2")
  while saved_glacier(tab).herd.mice[0].trail.is_empty() { wait(250ms) }

  expect tab.texts(css(".close-up dd"))[2] == "225 g"
  expect pieces(tab) == [] and news(tab) == ["Its next piece will be Mo."]
  tab.click("Hurry")
  while saved_glacier(tab).herd.mice[0].trail.size == 1 { wait(250ms) }

  expect pieces(tab) == ["Mo from Pip"] and news(tab) == []
}

test "a choice lapses if its mouse is lost" {
  set_time_limit(120s)
  tab = open_with([
    mouse_at("Pip", 800, 820, support: 0, grams: 222),
    heavy("Tuft", 400, support: 3300),
  ])
  choose(tab, "Mo")
  expect tab.is_visible(box)
  play_for(tab, 3s)
  expect tab.is_visible("Fell into a crack. Summer 1, day 1.")
  expect not tab.is_visible(box) and not tab.has_text(css(".close-up"), "Mo")
  expect pieces(tab) == ["Wren from Tuft"]
}

test "typing sets off none of the game's keys, and a name is never read as markup" {
  set_time_limit(120s)
  tab = open_with([heavy("Pip", 500), mouse_at("Tuft", 1100, 400)])
  tab.focus(box)
  for key in ["<", "b", ">", "h", "n", "p", "space", "2", "<", "/", "b", ">", "enter"] {
    tab.press(key)
  }

  expect news(tab) == ["Its next piece will be <b>hnp 2</b>."]
  expect tab.texts(css(":is(.tools, .roll) [aria-pressed=true], .play"))
    == ["Play", "Dust 10 left", "Pip"]
  expect tab.attribute("Hurry", "aria-pressed") == "false"
  play_for(tab, 250ms)
  expect tab.texts(css(".roll button")) == ["Pip", "Tuft", "<b>hnp 2</b>"]
}

test "a name can be typed while the hours pass, and a split doesn't wipe it" {
  set_time_limit(120s)
  tab = open_with([heavy("Pip", 500)])
  choose(tab, "Mo")
  tab.click("Play")
  tab.type(box, "Snorri")
  wait(1s)
  expect pieces(tab) == ["Mo from Pip"] and tab.is_focused(box)
  tab.press("enter")
  expect news(tab) == ["Its next piece will be Snorri."] and tab.is_visible("Pause")
}

test "two tabs can't give two pieces the same name" {
  set_time_limit(120s)
  first = open_with([mouse_at("Pip", 500, 400), mouse_at("Tuft", 900, 400)])
  second = open_slow_tab()
  watch(second, "Tuft")
  for tab in [first, second] { tab.type(box, "Mo") }
  for tab in [first, second] { tab.click("Choose") }

  expect news(second) == ["That name is waiting for another mouse's piece."]
  choose(second, "Snorri")
  expect saved_glacier(first).herd.mice.map(mouse => mouse.next_name else "") == ["Mo", "Snorri"]
}

test "an older save has no choices, and nor does a new herd" {
  set_time_limit(120s)
  tab = open_with([mouse_at("Pip", 500, 400)])
  choose(tab, "Mo")
  older = oldest_save_of(saved_glacier(tab)).replace(`,"next_name":"Mo"`, "")
  expect not older.contains("next_name")
  store_save(tab, older)
  tab.reload()
  expect tab.texts(css(".close-up h2")) == ["Pip round"] and news(tab) == []

  choose(tab, "Mo")
  tab.click("New herd")
  tab.click("Leave them")
  expect news(tab) == [] and tab.value(box) == ""
  expect saved_glacier(tab).herd.mice.all(mouse => mouse.next_name is none)
}

test "spaces inside a name are shown as they were typed" {
  tab = open_with([mouse_at("A B", 500, 400), mouse_at("A   B", 900, 400)])
  buttons = tab.bounding_boxes(css(".roll button"))
  expect buttons[1].width > buttons[0].width + 5.0
}

test "the widest names fit a phone, in summer and in the report" {
  set_time_limit(120s)
  mice = List.filled_by(3, i => mouse_at("WWWWWWWWWWW{i}", 400 + 400 * i, 400))
  tab = open_oldest_save(glacier_with(mice, hour: 575))
  tab.resize(360, 740)
  choose(tab, "WWWWWWWWWWWW")
  tab.click("Play")
  wait(1s)
  expect not tab.overflows_horizontally(css(".report"))
  tab.click("Begin summer 2")
  expect tab.count(css(".task")) == 3 and not tab.overflows_horizontally(css("html"))
}

test "a chosen name is painted on the glacier and on the map" {
  set_time_limit(120s)
  (typed, is_long) = each(("I", false), ("MMMMMMMMMMMM", true))
  tab = open_with([heavy("Pip", 800)])
  choose(tab, typed)
  play_for(tab, 250ms)
  watch(tab, typed)
  wait(1s)

  // Only the long name reaches so far to the west. Its tag is navy, and its ink on the map green.
  glacier = saved_glacier(tab)
  label = label_of(glacier, typed)
  expect label.id == 1 and (color_at_spot(tab, label.name - vec2(89.0, 0.0)).r < 60) == is_long
  place = glacier.herd.mice[1].place()
  tab.click("Travels")
  row = List.filled_by(12, i => color_on_map(tab, F64(place.x - 60 - 2 * i), F64(place.y - 38)))
  expect row.any(color => color.b < 150) == is_long
}

test "a name that hides something is refused with the reason, and the earlier choice stays" {
  set_time_limit(120s)
  tab = open_game(untended(21, 0))
  watch(tab, "Dumpling")
  choose(tab, "Mo")
  unseen = "A name can't have an invisible character, other than a space."
  for (typed, reason) in [
    ("Plover\u{200b}", unseen),
    ("Plover\u{200d}", unseen),
    ("\u{200b}", unseen),
    ("\u{202e}Mo", unseen),
    ("a" + "\u{301}".repeat(5), "A letter can't have more than 4 accents."),
  ] {
    choose(tab, typed)
    expect news(tab) == [reason, "Its next piece will be Mo."]
  }

  for typed in [
    "Little Mossy",
    "Nguyễn",
    "טחב",
    "a" + "\u{301}".repeat(4),
    "\u{2744}\u{fe0f}",
    "\u{1f469}\u{200d}\u{1f33e}",
  ] {
    choose(tab, typed)
    expect news(tab) == ["Its next piece will be {typed}."]
  }
}

test "a save that already has such names opens unchanged, before its piece is born and after" {
  set_time_limit(120s)
  var glacier = glacier_with([heavy("Plover", 400), heavy("Tuft", 1100, support: 3300)])
  glacier.name_next_piece(0, "First")
  glacier.name_next_piece(1, "Second")
  glacier.pass_hour()
  older = renamed(renamed(glacier, "First", "Plover\u{200b}"), "Second", "\u{200b}")
  tab = open_with_tasks(older, [Task { summer: 1, mouse: 0, goal: :fatten(1000), ribbon: 0 }])
  expect tab.count(css(".roll button")) == 3 and tab.is_visible("Ribbon for fattening, summer 1")
  play_for(tab, 3s)
  tab.reload()
  expect tab.count(css(".roll button")) == 4 and tab.is_visible("Ribbon for fattening, summer 1")
  expect saved_glacier(tab).herd.mice.map(mouse => mouse.name)
    == ["Plover", "Tuft", "Plover\u{200b}", "\u{200b}"]
}
