import json
import unicode
import ../helpers/samples { bare_ice, crack_at, ice_with, mouse_at, worn_pedestal }
import ./crack { Crack }
import ./moss { Coat }

const middle = Point { x: 800, y: 600 }

fn after_an_hour(mouse: Mouse, cracks: [Crack] = []) -> Herd {
  var herd = Herd([mouse])
  herd.pass_hour(5, weather.at(1, 5), ice_with(cracks))
  herd.split_the_heavy(5, ice_with(cracks), 1)
  herd
}

test "a heavy mouse splits as it lands, and the larger piece keeps the name" {
  herd = after_an_hour(mouse_at("Old Mother", 800, 600, support: 0, grams: 240))
  expect herd.mice.map(mouse => mouse.name) == ["Old Mother", names.in_order(1)[0]]
  expect herd.splits.map(
    split => (split.hour, split.parent.weight / 1000, split.child.weight / 1000)
  ) == [(5, 156, 84)]
  expect (herd.parent_of(0), herd.parent_of(1), herd.children_of(0)) == (none, 0, [1])
  expect not herd.mice[0].disc().overlaps(herd.mice[1].disc())
}

// The ball lands 10 cm to the south, and a piece would go 84 mm south and west of that.
test "a piece that would land on the snowbank goes to another side" {
  (x, y, place) = each(
    (800, 600, Point { x: 716, y: 784 }),
    (100, 600, Point { x: 184, y: 784 }),
    (800, 1000, Point { x: 680, y: 1100 }),
  )
  expect after_an_hour(mouse_at("Mother", x, y, support: 0, grams: 240)).mice[1].place() == place
}

test "a piece that would land in a crack, or on its lip, goes to another side" {
  y = each(784, 830)  // The second has its north lip at 809.
  mother = mouse_at("Mother", 800, 600, support: 0, grams: 240)
  expect after_an_hour(mother, [crack_at(716, y, 50)]).mice[1].place() == Point { x: 884, y: 784 }
}

test "a piece is as brown as the moss that it came from" {
  var coat = Coat(20_000)
  for edit patch in coat.patches { patch.green = 600 }

  herd = after_an_hour(Mouse("Mother", 0, middle, coat, worn_pedestal(:south, 0)))
  greens = herd.mice.map(mouse => mouse.coat.patches.map(patch => patch.green))
  expect greens[1] == greens[0] and greens[1].min() == 591
}

test "a light mouse lands whole, and a heavy one stays whole until it falls" {
  expect after_an_hour(mouse_at("Pip", 800, 600, support: 0, grams: 219)).mice.size == 1
  expect after_an_hour(mouse_at("Pip", 800, 600, grams: 360)).mice.size == 1
}

test "a mouse splits from 220 g exactly" {
  (weight, count) = each((219_999, 1), (220_000, 2))
  var coat = Coat(18_000), ice = bare_ice()
  coat.patches[0].weight += weight - 216_000
  ice.toggle_shade(middle)  // So it doesn't grow.
  var herd = Herd([Mouse("Mother", 0, middle, coat, worn_pedestal(:south, 0))])
  herd.pass_hour(5, weather.at(1, 5), ice)
  herd.split_the_heavy(5, ice, 1)
  expect herd.mice.size == count
}

// It weighs 240 g, and has landed here in hour 5.
fn just_landed(name: Str, place: Point) -> Mouse {
  var herd = Herd([mouse_at(name, place.x, place.y - 100, support: 0, grams: 240)])
  herd.pass_hour(5, weather.at(1, 5), bare_ice())
  herd.mice[0]
}

fn after_splitting(mice: [Mouse]) -> Herd {
  var herd = Herd(mice)
  herd.split_the_heavy(5, bare_ice(), 1)
  herd
}

// A tiny mouse that would just touch the far edge of a piece on this side of the middle.
fn blocker(side: Side) -> Mouse { Mouse(side.name, 0, middle.toward(side, 17), Coat(100)) }

test "a piece finds the one gap between its neighbors" (gap: Side) {
  blockers = Side.all.filter(side => side != gap).map(blocker)
  herd = after_splitting(blockers + [just_landed("Mother", middle)])
  expect herd.mice[8].place() == middle.toward(gap, 12)
}

test "a mouse that's hemmed in stays whole, and doesn't hold up the next" {
  heavy = [just_landed("Mother", middle), just_landed("Aunt", Point { x: 1200, y: 600 })]
  herd = after_splitting(Side.all.map(blocker) + heavy)
  expect herd.splits.map(split => herd.mice[split.parent.id].name) == ["Aunt"]
}

fn small_mouse(name: Str) -> Mouse { Mouse(name, 0, Point { x: 100, y: 100 }, Coat(100)) }

test "the last name goes to the first to split, and then nobody can" {
  order = names.in_order(1)
  var mice = order[..73].map(small_mouse)
  mice.extend([just_landed(order[73], middle), just_landed(order[74], Point { x: 1200, y: 600 })])
  herd = after_splitting(mice)
  expect herd.mice.map(mouse => mouse.name) == order
  expect herd.splits.map(split => split.parent.id) == [73]
}

test "a piece of a piece descends from the same founder" {
  var herd = Herd([mouse_at("Pip", 300, 600), mouse_at("Mother", 800, 600)])
  herd.split(1, :east, "Daughter", 5, Point { x: 950, y: 600 })
  herd.split(2, :east, "Granddaughter", 9, Point { x: 1100, y: 600 })
  expect [0, 1, 2, 3].map(id => herd.founder_of(id)) == [0, 1, 1, 1]
  expect (herd.parent_of(3), herd.children_of(1)) == (2, [2])
}

test "a piece splits in its turn, once it's heavy enough and lands" {
  var herd = after_splitting([just_landed("Mother", middle)]), ice = bare_ice()
  for hour in 6..calendar.last_hour {
    herd.pass_hour(hour, weather.at(1, hour), ice)
    herd.split_the_heavy(hour, ice, 1)
  }

  expect not herd.children_of(1).is_empty()
}

test "the nearest mouse is one that's on the ice, and within reach" {
  crack = crack_at(800, 650, 50)
  lost = after_an_hour(mouse_at("Lost", 800, 600, support: 0), [crack]).mice[0]
  herd = Herd([lost, mouse_at("Far", 950, 600), mouse_at("Near", 700, 600)])
  expect lost.is_lost and (herd.nearest(middle, 170.0), herd.nearest(middle, 99.0)) == (2, none)
}

test "a piece passes over a name that's in use" {
  order = names.in_order(1)
  expect after_an_hour(mouse_at(order[0], 800, 600, support: 0, grams: 240)).mice[1].name
    == order[1]
}

test "a mouse that falls into a crack stays on record, and doesn't split" {
  crack = crack_at(800, 700, 150)
  herd = after_an_hour(mouse_at("Pip", 800, 600, support: 0, grams: 240), [crack])
  expect herd.mice.map(mouse => (mouse.name, mouse.is_lost)) == [("Pip", true)]
  expect herd.count_on_ice() == 0
}

test "every mouse of the largest herd has its hour" {
  // They're about to fall south, in rows of twelve that are too far apart to meet.
  order = names.in_order(1)
  var herd = Herd(
    List.filled_by(
      76,
      id => mouse_at(order[id], 120 + id % 12 * 120, 60 + id / 12 * 170, support: 0),
    )
  )
  herd.pass_hour(5, weather.at(1, 5), bare_ice())
  expect herd.mice.count(mouse => mouse.trail.map(fall => fall.side) == [:south]) == 76
}

fn xs_after_an_hour(mice: [Mouse]) -> List<Int> {
  var herd = Herd(mice)
  herd.pass_hour(5, weather.at(1, 5), bare_ice())
  herd.mice.map(mouse => mouse.place().x)
}

test "a mouse stops at a neighbor that has just rolled into its way" {
  pip = mouse_at("Pip", 700, 600, weak: :east, support: 0)
  tuft = mouse_at("Tuft", 900, 600, weak: :west, support: 0)
  expect xs_after_an_hour([pip, tuft]) == [780, 880]
}

test "a mouse rolls on through the place that a neighbor has just left" {
  leader = mouse_at("Pip", 800, 600, weak: :east, support: 0)
  follower = mouse_at("Tuft", 700, 600, weak: :east, support: 0)
  expect xs_after_an_hour([leader, follower]) == [880, 780]
  expect xs_after_an_hour([follower, leader]) == [700, 880]
}

test "a saved herd is refused if two mice share a name, or a split is missing" {
  herd = after_an_hour(mouse_at("Old Mother", 800, 600, support: 0, grams: 240))
  saved = json.encode(herd)
  expect json.try_decode<Herd>(saved) == herd
  expect json.try_decode<Herd>(saved.replace("Old Mother", herd.mice[1].name)) is none
  expect json.try_decode<Herd>(saved.replace(json.encode(herd.splits), "[]")) is none
}

test "a mouse beside the stream grows faster than one on dry ice" {
  weights =
    [240, 800].map(x => after_an_hour(mouse_at("Pip", x, 600, grams: 120)).mice[0].coat.weight())
  expect weights[0] > weights[1] > 120_000
}

fn Herd.all_names(self) -> List<Text> { @mice.map(mouse => mouse.name) }
fn Herd.choices(self) -> List<Text> { @mice.map(mouse => mouse.next_name else "") }

// Both have just landed, and are heavy enough to split.
fn pip_and_tuft() -> Herd {
  Herd([just_landed("Pip", middle), just_landed("Tuft", Point { x: 1200, y: 600 })])
}

fn Herd.split_all(edit self) { @split_the_heavy(5, bare_ice(), 1) }

test "a chosen name is used up by one piece, and the list doesn't lose its turn" {
  order = names.in_order(1)
  var herd = pip_and_tuft()
  herd.name_next_piece(0, "  Björk ")
  expect herd.choices() == ["Björk", ""]
  herd.split_all()
  expect herd.all_names() == ["Pip", "Tuft", "Björk", order[0]]
  expect herd.choices() == ["", "", "", ""]
}

test "two mice that split in the same hour each give their own name" {
  var herd = pip_and_tuft()
  herd.name_next_piece(1, "Snorri")
  herd.name_next_piece(0, "Mo")
  herd.split_all()
  expect herd.all_names() == ["Pip", "Tuft", "Mo", "Snorri"]
  expect (herd.parent_of(2), herd.parent_of(3)) == (0, 1)
}

test "the list passes over a name that's waiting for another mouse's piece" {
  order = names.in_order(1)
  var herd = pip_and_tuft()
  herd.name_next_piece(1, order[0])
  herd.split_all()
  expect herd.all_names() == ["Pip", "Tuft", order[1], order[0]]
}

test "a name has up to 12 characters, however many bytes they take" {
  character = each("m", "ö", "o\u{308}", "苔", "👨\u{200d}👩\u{200d}👧")
  var herd = pip_and_tuft()
  herd.name_next_piece(0, "\u{a0} {character.repeat(12)}\u{3000}")
  expect herd.name_next_piece(0, character.repeat(13)) fails Refusal.too_long
  expect herd.choices() == [character.repeat(12), ""]
}

test "a name that's taken or waiting is refused, and the earlier choice stays" {
  crack = crack_at(800, 650, 50)
  lost = after_an_hour(mouse_at("Björk", 800, 600, support: 0), [crack]).mice[0]
  var herd = Herd(pip_and_tuft().mice + [lost])
  herd.name_next_piece(0, "Mo")
  herd.name_next_piece(1, "Zoë")
  for name in ["Pip", " Tuft", "Björk", "Bjo\u{308}rk"] {
    expect herd.name_next_piece(0, name) fails Refusal.taken
  }

  for name in ["Zoë", "Zoe\u{308}"] { expect herd.name_next_piece(0, name) fails Refusal.promised }

  herd.name_next_piece(2, "Ghost")
  expect lost.is_lost and herd.choices() == ["Mo", "Zoë", ""]

  // A mouse's own choice is no obstacle, and one that's been replaced is free again.
  for name in ["Mo", "pip"] { herd.name_next_piece(0, name) }

  herd.name_next_piece(1, "Mo")
  expect herd.choices() == ["pip", "Mo", ""]
}

test "a choice lapses with its mouse, and its name is free again" {
  order = names.in_order(1)
  ice = ice_with([crack_at(800, 700, 150)])
  var herd = Herd([
    mouse_at("Pip", 800, 600, support: 0, grams: 240),
    mouse_at("Mother", 1200, 300, support: 0, grams: 240),
  ])
  herd.name_next_piece(0, order[0])
  herd.pass_hour(5, weather.at(1, 5), ice)
  herd.split_the_heavy(5, ice, 1)
  expect herd.all_names() == ["Pip", "Mother", order[0]] and herd.parent_of(2) == 1
  expect herd.choices() == ["", "", ""]
}

test "a saved herd is refused if a choice couldn't have been made" {
  var herd = pip_and_tuft()
  herd.name_next_piece(0, "Mo")
  herd.name_next_piece(1, "Snorri")
  saved = json.encode(herd)
  (from, to) = each(
    ("Snorri", "Mo"),
    ("Snorri", "Pip"),
    ("Snorri", ""),
    ("Snorri", "Little Mosses"),
    (`"is_lost":false`, `"is_lost":true`),
  )
  expect json.try_decode<Herd>(saved) == herd
  expect json.try_decode<Herd>(saved.replace(from, to)) is none
}

test "chosen names don't let a herd grow past 76, though the list has names to spare" {
  order = names.in_order(1).filter(name => name != "Pip" and name != "Tuft")
  var herd = Herd(order[..72].map(small_mouse) + [small_mouse("Björk")] + pip_and_tuft().mice)
  herd.name_next_piece(73, "Mo")
  herd.name_next_piece(74, "Snorri")
  herd.split_all()
  expect herd.all_names()[73..] == ["Pip", "Tuft", "Mo"] and herd.choices()[74] == "Snorri"
}

test "a mouse still splits when every name that's left is waiting for another" {
  (first, order) =
    (names.in_order(1)[0], names.in_order(1).filter(name => name != "Pip" and name != "Tuft"))
  var herd = Herd(order[..72].map(small_mouse) + pip_and_tuft().mice)
  for id, name in [order[72], order[73], "{first} 2"] { herd.name_next_piece(id, name) }

  herd.split_all()
  expect herd.all_names()[74..] == names.in_order(1)[1..3].map(name => "{name} 2")
  expect herd.choices()[..3] == [order[72], order[73], "{first} 2"]
}

fn characters_with(property: Str) -> List<Char> {
  ranges = unicode.property_ranges(property) else panic("Unicode has no {property}")
  var found = List<Char>()
  for i in 0..ranges.size by 2 {
    for code in ranges[i]..=ranges[i + 1] {
      found.push(Char.of(code) else panic("it's a character"))
    }
  }

  found
}

// Whether a name can be chosen. If not, the choice from before has to stay.
fn Herd.accepts(take self, name: Str) -> Bool {
  @name_next_piece(0, "Mo")
  @name_next_piece(0, name) catch _ {
    expect @choices()[0] == "Mo"
    return false
  }

  expect @choices()[0] == unicode.trim(name)
  true
}

test "no character that draws nothing gets into a name, wherever it's put" {
  set_time_limit(120s)
  herd = pip_and_tuft()

  // Chromium was seen to draw nothing for these, though Unicode doesn't call them ignorable.
  blanks = "\u{2800}\u{fb37}\u{fff9}\u{fffa}\u{fffb}\u{fffc}".chars.list()
  unseen =
    ["Default_Ignorable_Code_Point", "Cc", "Zl", "Zp"].flat_map(kind => characters_with(kind))
  for c in unseen + blanks {
    expect not herd.accepts("Wr{c}en") and not herd.accepts("❄\u{fe0f}{c}m")
    if not c.is_space() {
      expect ["{c}", "{c}Wren", "Wren{c}", "Wren 2{c}", "{c}🌾"].filter(name => herd.accepts(name))
        == []
    }
  }

  for c in characters_with("Zs") { expect herd.accepts("Wr{c}en") }
}

test "an emoji's unseen parts are only allowed where they make the emoji" {
  herd = pip_and_tuft()
  wales = "🏴\u{e0067}\u{e0062}\u{e0077}\u{e006c}\u{e0073}\u{e007f}"
  for emoji in [
    "❄\u{fe0f}", "❄\u{fe0e}", "7\u{fe0f}\u{20e3}", "🇮🇸", wales, "👩🏽\u{200d}🌾",
    "🏳\u{fe0f}\u{200d}🌈", "⛹🏽\u{200d}♀\u{fe0f}", "👨\u{200d}👩\u{200d}👧",
  ] {
    expect herd.accepts(emoji) and herd.accepts("Mo{emoji}{emoji}!")
    for extra in [
      "\u{200d}",
      "\u{200d}m",
      "\u{fe0f}\u{fe0f}",
      "\u{200d}\u{200d}🌾",
      "\u{e0067}\u{e007f}",
    ] {
      expect not herd.accepts(emoji + extra)
    }
  }

  expect not herd.accepts("m\u{200d}🌾") and not herd.accepts("m\u{fe0f}\u{20e3}")
  expect not herd.accepts("🏴\u{e0068}\u{e0069}\u{e007f}")
}

test "each letter can have four accents, however they're typed" {
  herd = pip_and_tuft()
  (letter, built_in) = each(("a", 0), ("á", 1), ("ễ", 2), ("ט", 0))
  for accent in ["\u{301}", "\u{323}", "\u{5b8}", "\u{20dd}"] {
    for count in [0, 1, 2, 3, 4, 5, 300] {
      written = letter + accent.repeat(count)
      expect herd.accepts("M{written}{written}o") == (built_in + count <= 4)
    }
  }

  // A vowel sign stands beside its letter, and this Burmese one has three of those and two accents.
  expect herd.accepts("လျှော့") and not herd.accepts("a" + "\u{903}".repeat(5))
}
