// A ball of 100 g needs 2,500 from every side.
const weight = 100_000

test "a pedestal holds until one side has less than the ball needs" {
  var pedestal = Pedestal {}
  pedestal.wear([0, 0, 7500, 0, 0, 7000, 0, 0])
  expect pedestal.gives_way(weight) is none
  pedestal.wear([0, 0, 1, 0, 0, 0, 0, 0])
  expect pedestal.gives_way(weight) == :east
}

test "when several sides fail at once, the ball falls toward the weakest" {
  pedestal = Pedestal { supports: [2400, 9000, 9000, 9000, 9000, 9000, -20, 100] }
  expect pedestal.gives_way(weight) == :west
}

test "a tie goes to the first side clockwise from north" {
  pedestal = Pedestal { supports: [9000, 9000, 9000, 100, 100, 9000, 9000, 100] }
  expect pedestal.gives_way(weight) == :southeast
}

test "a heavier ball falls from a pedestal that holds a lighter one" {
  pedestal = Pedestal { supports: [2600; side_count] }
  expect pedestal.gives_way(weight) is none and pedestal.gives_way(2 * weight) is not none
}

expect [0, 100_000, 400_000].map(load_of) == [2000, 2500, 4000]
expect Pedestal {}.height() == 0.0
expect Pedestal { supports: [6600; side_count] }.height() == 20.0

test "a ball that even flat ice can't hold has no support left" {
  expect [1_600_000, 2_000_000].map(heavy => Pedestal {}.percent_left(:north, heavy)) == [0, 0]
}
