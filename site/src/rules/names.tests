// These try the rules on a herd, which is how the game uses them.
import json
import ../helpers/samples {
  bare_ice, crack_at, herd_after_an_hour, ice_with, just_landed, mouse_at, tiny_mouse,
}
import ./herd { Herd }
import ./weather

fn Herd.all_names(self) -> List<Text> { @mice.map(mouse => mouse.name) }
fn Herd.choices(self) -> List<Text> { @mice.map(mouse => mouse.next_name else "") }

// Both have just landed, and are heavy enough to split.
fn pip_and_tuft() -> Herd {
  Herd([just_landed("Pip", 800, 600), just_landed("Tuft", 1200, 600)])
}

fn Herd.split_all(edit self) { @split_the_heavy(5, bare_ice(), 1) }

test "a piece passes over a name that's in use" {
  order = in_order(1)
  expect herd_after_an_hour([mouse_at(order[0], 800, 600, support: 0, grams: 240)]).mice[1].name
    == order[1]
}

test "a chosen name is used up by one piece, and the list doesn't lose its turn" {
  order = in_order(1)
  var herd = pip_and_tuft()
  herd.name_next_piece(0, "  Björk ")
  expect herd.choices() == ["Björk", ""]
  herd.split_all()
  expect herd.all_names() == ["Pip", "Tuft", "Björk", order[0]]
  expect herd.choices() == ["", "", "", ""]
}

test "two mice that split in the same hour each give their own name" {
  var herd = pip_and_tuft()
  herd.name_next_piece(1, "Snorri")
  herd.name_next_piece(0, "Mo")
  herd.split_all()
  expect herd.all_names() == ["Pip", "Tuft", "Mo", "Snorri"]
  expect (herd.parent_of(2), herd.parent_of(3)) == (0, 1)
}

test "the list passes over a name that's waiting for another mouse's piece" {
  order = in_order(1)
  var herd = pip_and_tuft()
  herd.name_next_piece(1, order[0])
  herd.split_all()
  expect herd.all_names() == ["Pip", "Tuft", order[1], order[0]]
}

test "a name has up to 12 characters, however many bytes they take" {
  character = each("m", "ö", "o\u{308}", "苔", "👨\u{200d}👩\u{200d}👧")
  var herd = pip_and_tuft()
  herd.name_next_piece(0, "\u{a0} {character.repeat(12)}\u{3000}")
  expect herd.name_next_piece(0, character.repeat(13)) fails Refusal.too_long
  expect herd.choices() == [character.repeat(12), ""]
}

test "a name that's taken or waiting is refused, and the earlier choice stays" {
  ice = ice_with([crack_at(800, 650, 50)])
  lost = herd_after_an_hour([mouse_at("Björk", 800, 600, support: 0)], ice: ice).mice[0]
  var herd = Herd(pip_and_tuft().mice + [lost])
  herd.name_next_piece(0, "Mo")
  herd.name_next_piece(1, "Zoë")
  for name in ["Pip", " Tuft", "Björk", "Bjo\u{308}rk"] {
    expect herd.name_next_piece(0, name) fails Refusal.taken
  }

  for name in ["Zoë", "Zoe\u{308}"] { expect herd.name_next_piece(0, name) fails Refusal.promised }

  herd.name_next_piece(2, "Ghost")
  expect lost.is_lost and herd.choices() == ["Mo", "Zoë", ""]

  // A mouse's own choice is no obstacle, and one that's been replaced is free again.
  for name in ["Mo", "pip"] { herd.name_next_piece(0, name) }

  herd.name_next_piece(1, "Mo")
  expect herd.choices() == ["pip", "Mo", ""]
}

test "a choice lapses with its mouse, and its name is free again" {
  order = in_order(1)
  ice = ice_with([crack_at(800, 700, 150)])
  var herd = Herd([
    mouse_at("Pip", 800, 600, support: 0, grams: 240),
    mouse_at("Mother", 1200, 300, support: 0, grams: 240),
  ])
  herd.name_next_piece(0, order[0])
  herd.pass_hour(5, weather.at(1, 5), ice)
  herd.split_the_heavy(5, ice, 1)
  expect herd.all_names() == ["Pip", "Mother", order[0]] and herd.parent_of(2) == 1
  expect herd.choices() == ["", "", ""]
}

test "a saved herd is refused if a choice couldn't have been made" {
  var herd = pip_and_tuft()
  herd.name_next_piece(0, "Mo")
  herd.name_next_piece(1, "Snorri")
  saved = json.encode(herd)
  (from, to) = each(
    ("Snorri", "Mo"),
    ("Snorri", "Pip"),
    ("Snorri", ""),
    ("Snorri", "Little Mosses"),
    (`"is_lost":false`, `"is_lost":true`),
  )
  expect json.try_decode<Herd>(saved) == herd
  expect json.try_decode<Herd>(saved.replace(from, to)) is none
}

test "chosen names don't let a herd grow past 76, though the list has names to spare" {
  order = in_order(1).filter(name => name != "Pip" and name != "Tuft")
  var herd = Herd(order[..72].map(tiny_mouse) + [tiny_mouse("Björk")] + pip_and_tuft().mice)
  herd.name_next_piece(73, "Mo")
  herd.name_next_piece(74, "Snorri")
  herd.split_all()
  expect herd.all_names()[73..] == ["Pip", "Tuft", "Mo"] and herd.choices()[74] == "Snorri"
}

test "a mouse still splits when every name that's left is waiting for another" {
  (first, order) = (in_order(1)[0], in_order(1).filter(name => name != "Pip" and name != "Tuft"))
  var herd = Herd(order[..72].map(tiny_mouse) + pip_and_tuft().mice)
  for id, name in [order[72], order[73], "{first} 2"] { herd.name_next_piece(id, name) }

  herd.split_all()
  expect herd.all_names()[74..] == in_order(1)[1..3].map(name => "{name} 2")
  expect herd.choices()[..3] == [order[72], order[73], "{first} 2"]
}

fn characters_with(property: Str) -> List<Char> {
  ranges = unicode.property_ranges(property) else panic("Unicode has no {property}")
  var found = List<Char>()
  for i in 0..ranges.size by 2 {
    for code in ranges[i]..=ranges[i + 1] {
      found.push(Char.of(code) else panic("it's a character"))
    }
  }

  found
}

// Whether a name can be chosen. If not, the choice from before has to stay.
fn Herd.accepts(take self, name: Str) -> Bool {
  @name_next_piece(0, "Mo")
  @name_next_piece(0, name) catch _ {
    expect @choices()[0] == "Mo"
    return false
  }

  expect @choices()[0] == unicode.trim(name)
  true
}

test "no character that draws nothing gets into a name, wherever it's put" {
  set_time_limit(120s)
  herd = pip_and_tuft()

  // Chromium was seen to draw nothing for these, though Unicode doesn't call them ignorable.
  blanks = "\u{2800}\u{fb37}\u{fff9}\u{fffa}\u{fffb}\u{fffc}".chars.list()
  unseen =
    ["Default_Ignorable_Code_Point", "Cc", "Zl", "Zp"].flat_map(kind => characters_with(kind))
  for c in unseen + blanks {
    expect not herd.accepts("Wr{c}en") and not herd.accepts("❄\u{fe0f}{c}m")
    if not c.is_space() {
      expect ["{c}", "{c}Wren", "Wren{c}", "Wren 2{c}", "{c}🌾"].filter(name => herd.accepts(name))
        == []
    }
  }

  for c in characters_with("Zs") { expect herd.accepts("Wr{c}en") }
}

test "an emoji's unseen parts are only allowed where they make the emoji" {
  herd = pip_and_tuft()
  wales = "🏴\u{e0067}\u{e0062}\u{e0077}\u{e006c}\u{e0073}\u{e007f}"
  for emoji in [
    "❄\u{fe0f}", "❄\u{fe0e}", "7\u{fe0f}\u{20e3}", "🇮🇸", wales, "👩🏽\u{200d}🌾",
    "🏳\u{fe0f}\u{200d}🌈", "⛹🏽\u{200d}♀\u{fe0f}", "👨\u{200d}👩\u{200d}👧",
  ] {
    expect herd.accepts(emoji) and herd.accepts("Mo{emoji}{emoji}!")
    for extra in [
      "\u{200d}",
      "\u{200d}m",
      "\u{fe0f}\u{fe0f}",
      "\u{200d}\u{200d}🌾",
      "\u{e0067}\u{e007f}",
    ] {
      expect not herd.accepts(emoji + extra)
    }
  }

  expect not herd.accepts("m\u{200d}🌾") and not herd.accepts("m\u{fe0f}\u{20e3}")
  expect not herd.accepts("🏴\u{e0068}\u{e0069}\u{e007f}")
}

test "each letter can have four accents, however they're typed" {
  herd = pip_and_tuft()
  (letter, built_in) = each(("a", 0), ("á", 1), ("ễ", 2), ("ט", 0))
  for accent in ["\u{301}", "\u{323}", "\u{5b8}", "\u{20dd}"] {
    for count in [0, 1, 2, 3, 4, 5, 300] {
      written = letter + accent.repeat(count)
      expect herd.accepts("M{written}{written}o") == (built_in + count <= 4)
    }
  }

  // A vowel sign stands beside its letter, and this Burmese one has three of those and two accents.
  expect herd.accepts("လျှော့") and not herd.accepts("a" + "\u{903}".repeat(5))
}
