// Ways to point. In all of the rules x runs east, y runs south and z runs up.
import json { Json }
import vectors { Vec2, Vec3, vec2, vec3 }

// The eight sides of a pedestal. `dx` and `dy` make a step of about 10 mm toward that side.
pub table Side | dx: Int | dy: Int {
  north        | 0       | -10
  northeast    | 7       | -7
  east         | 10      | 0
  southeast    | 7       | 7
  south        | 0       | 10
  southwest    | -7      | 7
  west         | -10     | 0
  northwest    | -7      | -7
}

pub Side is Json

pub const side_count = 8

pub fn Side.vector(self) -> Vec2<F64> { vec2(F64(@dx), F64(@dy)).normalize_or_zero() }

// The side that's this many eighths of a turn clockwise from this one.
pub fn Side.turned(self, eighths: Int) -> Side {
  Side.all[(Int(self) + eighths).floor_mod(side_count)]
}

// Where a point on a ball ends up when the ball rolls toward a side, by an angle in radians.
pub fn roll(point: Vec3<F64>, side: Side, angle: F64) -> Vec3<F64> {
  forward = side.vector()
  ahead = point.xy().dot(forward)
  new_ahead = ahead * angle.cos() + point.z * angle.sin()
  Vec3.of(point.xy() + forward * (new_ahead - ahead), point.z * angle.cos() - ahead * angle.sin())
}

// A Direction is about this long. Whole numbers make "facing the light" an exact question.
pub const unit = 10_000

pub type Component = Int where -unit <= it <= unit

pub data Direction { x: Component, y: Component, z: Component }
pub Direction is Json

pub fn Direction.along(vector: Vec3<F64>) -> Direction {
  scaled = vector.normalize_or_zero() * F64(unit)
  Direction { x: component(scaled.x), y: component(scaled.y), z: component(scaled.z) }
}

fn component(length: F64) -> Component { length.round().to_int_clamped(-unit, unit) }

pub fn Direction.vector(self) -> Vec3<F64> { vec3(F64(@x), F64(@y), F64(@z)) / F64(unit) }

// This is positive when the two are less than a right angle apart.
pub fn Direction.dot(self, other: Direction) -> Int { @x * other.x + @y * other.y + @z * other.z }
