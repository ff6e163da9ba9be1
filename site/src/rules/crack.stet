// A crack zigzags across the glacier's flow. It's widest in the middle, and closes at both ends.
import json { Json }
import random { Rng }
import ./field { Point }

const half_gap = 36
const zigzag_length = 120

pub type HalfLength = Int where 1 <= it <= field.width

// `slant` is how many millimeters it runs south for each hundred that it runs east. `opened` is
// an hour.
pub data Crack { middle: Point, half_length: HalfLength, slant: Int, opened: Int = 0 }
pub Crack is Json

// This keeps the sums in `lips_at` from overflowing.
pub fn Crack.fits_the_field(self) -> Bool { @middle.is_on_bare_ice() and -100 <= @slant <= 100 }

pub fn Crack.anywhere(edit rng: Rng) -> Crack {
  claim result.fits_the_field()

  Crack {
    middle: Point {
      x: rng.between(260, field.width - 260),
      y: rng.between(170, field.depth - 170),
    },
    half_length: rng.between(140, 200),
    slant: rng.between(-35, 35),
  }
}

// The y of its north lip and of its south lip. They meet at its ends.
pub fn Crack.lips_at(self, x: Int) -> (Int, Int) {
  along = (x - @middle.x).clamp(-@half_length, @half_length)
  zigzag = (along.floor_mod(zigzag_length) - zigzag_length / 2).abs() / 2 - zigzag_length / 8
  spine = @middle.y + along * @slant / 100 + zigzag
  reach = half_gap - half_gap * along * along / (@half_length * @half_length)
  (spine - reach, spine + reach)
}

pub fn Crack.has(self, point: Point) -> Bool { @is_within(0, point) }

pub fn Crack.is_within(self, margin: Int, point: Point) -> Bool {
  if (point.x - @middle.x).abs() >= @half_length + margin { return false }
  (north, south) = @lips_at(point.x)
  north - margin < point.y < south + margin
}

pub fn Crack.crowds(self, other: Crack) -> Bool {
  (@middle.x - other.middle.x).abs() < @half_length + other.half_length + 40
    and (@middle.y - other.middle.y).abs() < 240
}

test "a crack narrows toward its ends" {
  crack = Crack { middle: Point { x: 500, y: 500 }, half_length: 100, slant: 20 }
  expect [400, 500, 550].map(x => crack.lips_at(x)) == [(485, 485), (479, 551), (473, 527)]
  expect crack.has(Point { x: 500, y: 550 }) and not crack.has(Point { x: 500, y: 551 })
  expect not crack.has(Point { x: 600, y: 525 }) and crack.is_within(5, Point { x: 600, y: 525 })
}
