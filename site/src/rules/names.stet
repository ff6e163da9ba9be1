// The names that mice are given.
import random
import unicode

// A character is what a reader would count as one, such as a letter with its accents, or an emoji.
pub const most_characters = 12

// A name of the keeper's own.
pub type Name = Text where 1 <= unicode.grapheme_count(it) <= most_characters

pub type Refusal = too_long | taken | promised

// An accented letter can be typed as one code or as two, which look just the same.
pub fn are_alike(a: Str, b: Str) -> Bool { a == b or unicode.nfc(a) == unicode.nfc(b) }

const all = """
  Pip Tuft Bramble Nettle Juniper Sorrel Thimble Burr Clover Fennel Mitten Pebble Sprig Teasel
  Willow Yarrow Acorn Bobbin Crumb Dumpling Ember Fern Gorse Hazel Ivy Juno Kelp Lichen Mallow
  Nutmeg Olive Parsley Quill Rowan Sedge Tansy Umber Velvet Wren Zinnia Alder Birch Cress Dill
  Eider Flax Ginger Heather Iris Jasper Kale Linnet Myrtle Nib Otter Puffin Quince Rue Sage Thrift
  Vetch Whin Basil Catkin Dunlin Elm Frond Gannet Hob Inkcap Knot Loam Midge Nook Orris Plover
  """

// Each glacier gives them out in an order of its own.
pub fn in_order(seed: u32) -> List<Text> {
  var names = List<Text>()
  for word in all.words() { names.push(word) }

  var rng = random.new(seed)
  rng.shuffle(edit names)
  names
}

expect Set.of(in_order(1)).size == 76
