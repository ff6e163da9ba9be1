// Places on the stretch of bare ice where the herd lives, in millimeters from its northwest corner.
import json { Json }
import vectors { Vec2, vec2 }
import ./compass { Side }

pub const width = 1600
pub const depth = 1200

// A bank of old snow runs all round the field.
pub const snowbank = 50

pub data Point { x: Int, y: Int }
pub Point is Json

pub fn Point.nearest(vector: Vec2<F64>) -> Point {
  Point { x: vector.x.round().to_int_clamped(), y: vector.y.round().to_int_clamped() }
}

pub fn Point.vector(self) -> Vec2<F64> { vec2(F64(@x), F64(@y)) }

// A step is about 10 mm.
pub fn Point.toward(self, side: Side, steps: Int) -> Point {
  Point { x: @x + side.dx * steps, y: @y + side.dy * steps }
}

pub fn Point.squared_distance(self, other: Point) -> Int {
  (@x - other.x) * (@x - other.x) + (@y - other.y) * (@y - other.y)
}

// The claims measure with this, and not with the code that they check.
pub spec fn squared_gap(a: Point, b: Point) -> Int {
  (a.x - b.x) * (a.x - b.x) + (a.y - b.y) * (a.y - b.y)
}

pub fn Point.distance(self, other: Point) -> F64 { F64(@squared_distance(other)).sqrt() }

pub fn Point.is_on_bare_ice(self) -> Bool {
  snowbank <= @x <= width - snowbank and snowbank <= @y <= depth - snowbank
}

pub data Disc { center: Point, radius: Int }

pub fn Disc.has(self, point: Point) -> Bool { @center.squared_distance(point) < @radius * @radius }

pub fn Disc.overlaps(self, other: Disc) -> Bool {
  Disc { center: @center, radius: @radius + other.radius }.has(other.center)
}

expect Point { x: 0, y: 0 }.toward(:southwest, 3) == Point { x: -21, y: 21 }
expect [(50, 50), (1550, 1150)].all(((x, y)) => Point { x, y }.is_on_bare_ice())

expect not [(49, 600), (1551, 600), (800, 49), (800, 1151)].any(
  ((x, y)) => Point { x, y }.is_on_bare_ice()
)

expect Point { x: 1, y: 1 }.distance(Point { x: 4, y: 5 }) == 5.0
