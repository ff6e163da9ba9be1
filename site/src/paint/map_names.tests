import random
import ../helpers/samples { untended }
import ../rules/herd { Herd }

// Every name has a place that it can be read in, and no two things are in one.
fn expect_readable(requests: [Request]) {
  boxes = lay_out(requests).filter_map(box => box)
  expect boxes.size == requests.size
  marks = requests.map(request => Box { middle: request.mark, half_width: 21, half_height: 21 })
  for id, box in boxes {
    expect box.half_width >= min(requests[id].half_width, 110) and box.half_height >= 18
    for other in boxes[..id] + marks {
      across = (box.middle.x - other.middle.x).abs() - box.half_width - other.half_width
      down = (box.middle.y - other.middle.y).abs() - box.half_height - other.half_height
      expect across >= 0 or down >= 0
    }
  }
}

fn requests_before(hour: Int, herd: Herd) -> List<Request> {
  herd.mice.filter(mouse => mouse.born < hour).map(mouse => Request {
    mark: mouse.place_after(mouse.tumbles_before(hour)),
    half_width: 8 + 8 * mouse.name.size,
    half_height: 18,
  })
}

test "the names of real games can be read on every day" {
  set_time_limit(120s)
  (seed, count) = each((1, 10), (37, 16))
  herd = untended(u32(seed), 2880).glacier.herd
  expect herd.mice.size == count
  for day in 1..=120 { expect_readable(requests_before(day * 24, herd)) }
}

test "32 names have room, whatever their sizes and however close their mice are" (seed: u32) {
  set_time_limit(120s)
  var rng = random.new(seed)
  (spread, widest) = (1 << rng.below(11), 30 << rng.below(4))
  (x, y) = (rng.between(0, 1600), rng.between(0, 1200))
  expect_readable(List.filled_by(32, _ => Request {
    mark: Point {
      x: (x + rng.between(-spread, spread)).clamp(50, 1550),
      y: (y + rng.between(-spread, spread)).clamp(50, 1150),
    },
    half_width: rng.between(widest / 2, widest),
    half_height: if rng.chance(0.2) { 48 } else { 18 },
  }))
}

test "32 of the largest names have room, in a corner or with their marks in the way everywhere" {
  (across, down) = each((0, 0), (490, 130), (400, 160), (260, 80))
  half_height = each(18, 48)
  expect_readable(List.filled_by(32, i => Request {
    mark: Point { x: 50 + i % 4 * across, y: 50 + i / 4 * down },
    half_width: 240,
    half_height,
  }))
}

fn request_at(x: Int, y: Int) -> Request {
  Request { mark: Point { x, y }, half_width: 40, half_height: 18 }
}

test "a name stays just above its mark unless something is in the way" {
  requests = [
    request_at(200, 600), request_at(800, 600), request_at(800, 550), request_at(1400, 600),
  ]
  note = Box { middle: Point { x: 1400, y: 560 }, half_width: 80, half_height: 10 }
  boxes = lay_out(requests, notes: [note]).filter_map(box => box)
  expect List.filled_by(4, id => boxes[id].is_just_above(requests[id].mark))
    == [true, false, true, false]
  expect boxes[0].middle == Point { x: 200, y: 561 } and not boxes[3].overlaps(note)
}

test "the largest herd has room for ordinary names, even if all fell at one spot" {
  expect_readable(List.filled(76, request_at(50, 50)))
}
