import math { pi }

expect Side.northwest.turned(1) == :north
expect Side.north.turned(-2) == :west

test "a quarter roll brings the top to the front, and the back to the top" (side: Side) {
  up = vec3(0.0, 0.0, 1.0)
  front = Vec3.of(side.vector(), 0.0)
  expect (roll(up, side, pi / 2.0) - front).length() < 1e-9
  expect (roll(front * -1.0, side, pi / 2.0) - up).length() < 1e-9
}

test "a roll leaves its axle where it was" (side: Side) {
  axle = Vec3.of(side.turned(2).vector(), 0.0)
  expect (roll(axle, side, 1.0) - axle).length() < 1e-9
}
