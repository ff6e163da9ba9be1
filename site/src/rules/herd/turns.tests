import ../../helpers/samples { herd_after_an_hour, mouse_at }

test "every mouse of the largest herd has its hour" {
  // They're about to fall south, in rows of twelve that are too far apart to meet.
  order = names.in_order(1)
  herd = herd_after_an_hour(
    List.filled_by(
      76,
      id => mouse_at(order[id], 120 + id % 12 * 120, 60 + id / 12 * 170, support: 0),
    )
  )
  expect herd.mice.count(mouse => mouse.trail.map(fall => fall.side) == [:south]) == 76
}

fn xs_after_an_hour(mice: [Mouse]) -> List<Int> {
  herd_after_an_hour(mice).mice.map(mouse => mouse.place().x)
}

test "a mouse stops at a neighbor that has just rolled into its way" {
  pip = mouse_at("Pip", 700, 600, weak: :east, support: 0)
  tuft = mouse_at("Tuft", 900, 600, weak: :west, support: 0)
  expect xs_after_an_hour([pip, tuft]) == [780, 880]
}

test "a mouse rolls on through the place that a neighbor has just left" {
  leader = mouse_at("Pip", 800, 600, weak: :east, support: 0)
  follower = mouse_at("Tuft", 700, 600, weak: :east, support: 0)
  expect xs_after_an_hour([leader, follower]) == [880, 780]
  expect xs_after_an_hour([follower, leader]) == [700, 880]
}

test "a mouse beside the stream grows faster than one on dry ice" {
  weights = [240, 800].map(
    x => herd_after_an_hour([mouse_at("Pip", x, 600, grams: 120)]).mice[0].coat.weight()
  )
  expect weights[0] > weights[1] > 120_000
}
