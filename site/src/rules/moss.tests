const up = Direction { x: 0, y: 0, z: unit }
const overhead = Light { from: up, strength: 100 }

test "under an overhead sun, just the four upper patches grow" {
  var coat = Coat(10_000)
  coat.bask(overhead, false)
  for patch in coat.patches { expect (patch.weight > 10_000) == (patch.facing.z > 0) }

  expect coat.patches.count(patch => patch.weight > 10_000) == 4
}

test "wet moss grows half as fast again" {
  var dry = Patch { facing: up, weight: 0, green: fully_green }
  var wet = copy dry
  dry.bask(overhead, false)
  wet.bask(overhead, true)
  expect (dry.weight, wet.weight) == (33, 50)
}

test "moss grows with the strength of the light, and with how squarely it faces it" {
  slanting = Direction { x: 8660, y: 0, z: 5000 }
  (from, strength, gain) = each((up, 60, 20), (slanting, 100, 16), (up, 0, 0))
  var patch = Patch { facing: up, weight: 0, green: fully_green }
  patch.bask(Light { from, strength }, false)
  expect patch.weight == gain
}

test "moss crumbles once it's less than half green" {
  (green, weight) = each((509, 15_000), (508, 14_990))
  var patch = Patch { facing: up, weight: 15_000, green }
  patch.bask(Light { from: up, strength: 0 }, false)
  expect patch.weight == weight
}

test "a coat's shape goes by its thinnest patch" {
  (thinnest, shape) =
    each((4999, Shape.lopsided), (5000, Shape.oval), (6999, Shape.oval), (7000, Shape.round))
  var coat = Coat(10_000)
  coat.patches[5].weight = thinnest
  expect coat.shape() == shape
}

test "a ball that never turns goes brown underneath, and lopsided" {
  var coat = Coat(10_000)
  for _ in 0..500 { coat.bask(overhead, false) }

  expect coat.patches.all(patch => (patch.green == 0) == (patch.facing.z <= 0))
  expect coat.percent_green() == 33 and coat.shape() == :lopsided
}

test "a ball that keeps turning every way stays green and round" {
  var coat = Coat(10_000)
  for hour in 0..500 {
    coat.bask(overhead, false)
    if hour % 10 == 0 { coat.tumble(Side.north.turned(hour / 30 * 3)) }
  }

  expect coat.percent_green() > 80 and coat.shape() == :round
}

test "two tumbles the same way bring the underside to the top" (side: Side) {
  var coat = Coat(10_000)
  underside = coat.patches.find_where(patch => patch.facing.z < -8000) else panic("it has one")
  coat.tumble(side)
  coat.tumble(side)
  expect coat.patches[underside].facing.z > 5000
}

test "rounding doesn't bend a coat out of shape in a thousand tumbles" {
  var coat = Coat(10_000)
  for turn in 0..1000 { coat.tumble(Side.north.turned(turn * turn / 7)) }

  for i, patch in coat.patches {
    cosine = patch.facing.vector().dot(coat.patches[0].facing.vector())
    expect cosine.is_near(first_facings[i].dot(first_facings[0]), 0.01)
  }
}

test "a piece takes more moss from the side that it breaks from" {
  var coat = Coat(10_000)
  piece = coat.break_off(:east)
  expect piece.patches.all(patch => patch.weight == (if patch.facing.x > 0 { 4000 } else { 3000 }))
  expect (coat.weight(), piece.weight()) == (80_000, 40_000)
}
