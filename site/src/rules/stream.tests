test "the ice is wettest in the channel, and dry beyond its reach" {
  stream = Stream(800, 0.0)
  expect [800, 817, 885, 700].map(x => stream.wetness(Point { x, y: 500 })) == [100, 80, 0, 0]
}

test "a bend takes the water to the point, and leaves the far ends alone" {
  var stream = Stream(800, 0.0)
  stream.bend(Point { x: 600, y: 600 })
  expect [0, 600, 1200].map(y => stream.point_at(y).x) == [800, 600, 800]
}

test "a pull from anywhere keeps the channel between the snowbanks" (x: i16, y: i16) {
  var stream = Stream(800, 60.0)
  stream.bend(Point { x, y })
  for along in 0..=field.depth by 10 { expect 50 <= stream.point_at(along).x <= 1550 }
}

test "a crack swallows the water, until it's led round" {
  cracks = [Crack { middle: Point { x: 800, y: 400 }, half_length: 100, slant: 0 }]
  below = Point { x: 800, y: 1100 }
  var stream = Stream(800, 0.0)
  stream.run(cracks)
  expect stream.end == 380 and stream.wetness(below) == 0
  stream.bend(Point { x: 550, y: 400 })
  stream.run(cracks)
  expect stream.end == field.depth and stream.wetness(below) == 100
}
