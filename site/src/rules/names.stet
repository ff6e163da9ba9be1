// The rules for names: which ones the keeper may choose, and which one a new piece gets.
import random
import unicode
import ./mouse { Mouse }

// A character is what a reader would count as one, such as a letter with its accents, or an emoji.
pub const most_characters = 12

pub const most_accents = 4

// A name of the keeper's own. One in a save may have a flaw, so `flaw_in` is only for new choices.
pub type Name = Text where 1 <= unicode.grapheme_count(it) <= most_characters

pub type Refusal = invisible | too_many_accents | too_long | taken | promised

// What the keeper has chosen for the next piece of the mouse with this id, by typing this. It's
// none if that's only spaces, and fails with a Refusal if the name isn't allowed.
pub fn choice_for(id: Size, typed: Str, mice: [Mouse]) -> Name? {
  if flaw_in(typed) is some(flaw) { fail flaw }
  text = unicode.trim(typed)
  if text.is_empty() { return none }
  name = Name.of(text) else fail Refusal.too_long
  for other_id, other in mice {
    if are_alike(other.name, name) { fail Refusal.taken }
    if other_id != id and other.next_name is some(waiting) and are_alike(waiting, name) {
      fail Refusal.promised
    }
  }

  name
}

// An accented letter can be typed as one code or as two, which look just the same.
pub fn are_alike(a: Str, b: Str) -> Bool { a == b or unicode.nfc(a) == unicode.nfc(b) }

// The name of the piece that's splitting from the mouse with this id.
pub fn for_piece_of(id: Size, mice: [Mouse], seed: u32) -> Text {
  mice[id].next_name else first_free(mice, seed)
}

// Every name that's left may be waiting for another piece, and that mustn't stop a split. The list
// then starts again with a number, and twice through it is more than a herd can use.
fn first_free(mice: [Mouse], seed: u32) -> Text {
  claim every mouse in mice { mouse.name != result and mouse.next_name != result }

  var round = 1
  loop {
    for listed in in_order(seed) {
      name = if round == 1 { listed } else { "{listed} {round}" }

      // The list has no accents, so this compares by == where a typed name needs `are_alike`. The
      // two differ only for a name that has the Kelvin sign, U+212A, in place of a K.
      if not mice.any(mouse => mouse.name == name or mouse.next_name == name) { return name }
    }

    round += 1
  }
}

const all = """
  Pip Tuft Bramble Nettle Juniper Sorrel Thimble Burr Clover Fennel Mitten Pebble Sprig Teasel
  Willow Yarrow Acorn Bobbin Crumb Dumpling Ember Fern Gorse Hazel Ivy Juno Kelp Lichen Mallow
  Nutmeg Olive Parsley Quill Rowan Sedge Tansy Umber Velvet Wren Zinnia Alder Birch Cress Dill
  Eider Flax Ginger Heather Iris Jasper Kale Linnet Myrtle Nib Otter Puffin Quince Rue Sage Thrift
  Vetch Whin Basil Catkin Dunlin Elm Frond Gannet Hob Inkcap Knot Loam Midge Nook Orris Plover
  """

// Each glacier gives them out in an order of its own.
pub fn in_order(seed: u32) -> List<Text> {
  var names = List<Text>()
  for word in all.words() { names.push(word) }

  var rng = random.new(seed)
  rng.shuffle(edit names)
  names
}

expect Set.of(in_order(1)).size == 76

// What would keep a name from being read for what it is.
pub fn flaw_in(typed: Str) -> Refusal? {
  // unicode.trim would also drop a U+FEFF, which is invisible but isn't a space.
  name = unicode.trim_where(typed, c => c.is_space())
  if has_invisible_character(name) { return :invisible }
  if has_too_many_accents(name) { return :too_many_accents }
  none
}

fn ranges_of(property: Str) -> List<Int> {
  unicode.property_ranges(property) else panic("Unicode has this property")
}

const pictographs = ranges_of("Extended_Pictographic")

// These few count as formatting, but are drawn, as the Arabic number sign is.
const drawn_formats = ranges_of("Prepended_Concatenation_Mark")

fn is_among(c: Char, ranges: [Int]) -> Bool {
  ranges.chunks(2).any(range => range[0] <= Int(c) <= range[1])
}

fn draws_nothing(c: Char) -> Bool {
  // These are a blank Braille cell, a stand-in for an object, a Khitan filler and a null notehead.
  is_blank = c is '\u{2800}' | '\u{fffc}' | '\u{16fe4}' | '\u{1d159}'
  is_blank or unicode.is_default_ignorable(c) or match unicode.category(c) {
    :control | :line_separator | :paragraph_separator => true
    :format => not is_among(c, drawn_formats)
    :unassigned => not is_among(c, pictographs)
    else => false
  }
}

// The flags of England, Scotland and Wales are a black flag and then a code in invisible letters.
const coded_flags: List<Text> = [
  "🏴\u{e0067}\u{e0062}\u{e0065}\u{e006e}\u{e0067}\u{e007f}",
  "🏴\u{e0067}\u{e0062}\u{e0073}\u{e0063}\u{e0074}\u{e007f}",
  "🏴\u{e0067}\u{e0062}\u{e0077}\u{e006c}\u{e0073}\u{e007f}",
]

fn has_invisible_character(name: Str) -> Bool {
  for character in unicode.graphemes(name) {
    if coded_flags.has(character) { continue }
    codes = character.chars.list()
    for at, c in codes {
      if draws_nothing(c) and not is_part_of_emoji(codes, at) { return true }
    }
  }

  false
}

// `codes` are those of one character, in which Unicode only lets a picture follow a joiner if
// another comes before it. A selector says how the picture or the keycap before it is drawn.
fn is_part_of_emoji(codes: [Char], at: Size) -> Bool {
  if at == 0 { return false }
  (before, after) = (codes[at - 1], codes.get(at + 1))
  match codes[at] {
    '\u{200d}' => after is some(next) and is_among(next, pictographs)
    '\u{fe0e}' | '\u{fe0f}' =>
      is_among(before, pictographs) or (before is '0'..='9' | '#' | '*' and after == '\u{20e3}')
    else => false
  }
}

// Some alphabets also put vowel signs beside a letter, which are counted apart from its accents.
fn has_too_many_accents(name: Str) -> Bool {
  var accents = 0, signs = 0
  for c in unicode.nfd(name).chars {
    match unicode.mark_category(c) {
      none => (accents, signs) = (0, 0)
      some(:spacing_mark) => signs += 1
      else => accents += 1
    }

    if max(accents, signs) > most_accents { return true }
  }

  false
}
