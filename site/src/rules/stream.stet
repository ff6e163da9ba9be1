// The meltwater's channel. It has one x for each row of the field, so however it's bent, the water
// runs downhill, from north to south.
import json { Json }
import vectors { Vec2 }
import ./crack { Crack }
import ./field { Point }

pub const row_gap = 40
const row_count = field.depth / row_gap + 1

// How far from the middle of the channel the ice is wet.
pub const wet_reach = 85.0

pub type Across = Int where field.snowbank <= it <= field.width - field.snowbank

// The water runs as far south as `end`, where it leaves the field or pours into a crack.
pub type Stream { pub readonly course: [Across; row_count], pub readonly end: Int = field.depth }
  claim 0 <= @end <= field.depth

pub Stream is Json

fn across(x: F64) -> Across {
  x.round().to_int_clamped(field.snowbank, field.width - field.snowbank)
}

// A stream that swings this far to either side of an x.
pub fn Stream.new(x: Int, swing: F64) -> Stream {
  var course: [Across; row_count] = [field.snowbank; row_count]
  for row in 0..row_count {
    course[row] = across(F64(x) + swing * (F64(row + x) * 0.36).sin())
  }

  Stream { course }
}

pub fn Stream.point_at(self, y: Int) -> Point {
  row = (y / row_gap).clamp(0, row_count - 2)
  Point { x: @course[row] + (@course[row + 1] - @course[row]) * (y - row * row_gap) / row_gap, y }
}

// Bends the channel through a point. A longer pull makes a wider bend, so that it stays smooth.
pub fn Stream.bend(edit self, through: Point) {
  nearest = ((through.y + row_gap / 2) / row_gap).clamp(0, row_count - 1)
  pull = F64(through.x - @course[nearest])
  spread = 2.0 + pull.abs() / 110.0
  for row in 0..row_count {
    share = (-(F64(row - nearest) / spread).powi(2)).exp()
    @course[row] = across(F64(@course[row]) + F64(through.x - @course[row]) * share)
  }
}

// Lets the water run until it meets the first crack.
pub fn Stream.run(edit self, cracks: [Crack]) {
  @end = 0
  while @end < field.depth and not cracks.any(crack => crack.has(@point_at(@end))) {
    invariant @end % 2 == 0

    @end += 2
  }
}

// From 100 in the middle of the water, to 0 where the ice is dry.
pub fn Stream.wetness(self, point: Point) -> Int {
  var nearest = wet_reach
  for row in max(point.y / row_gap - 3, 0)..point.y / row_gap + 4 {
    y = row * row_gap
    if y >= @end { break }
    (from, to) = (@point_at(y).vector(), @point_at(min(y + row_gap, @end)).vector())
    nearest = min(nearest, distance_to_segment(point.vector(), from, to))
  }

  (100.0 * (1.0 - nearest / wet_reach)).to_int_clamped(0, 100)
}

fn distance_to_segment(point: Vec2<F64>, from: Vec2<F64>, to: Vec2<F64>) -> F64 {
  share = ((point - from).dot(to - from) / (to - from).length_squared()).clamp(0.0, 1.0)
  (point - from.mix(to, share)).length()
}
