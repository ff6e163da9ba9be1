import ../../helpers/samples {
  bare_ice, crack_at, herd_after_an_hour, ice_with, just_landed, mouse_at, tiny_mouse,
  worn_pedestal,
}
import ../moss { Coat }

const middle = Point { x: 800, y: 600 }

test "a heavy mouse splits as it lands, and the larger piece keeps the name" {
  herd = herd_after_an_hour([mouse_at("Old Mother", 800, 600, support: 0, grams: 240)])
  expect herd.mice.map(mouse => mouse.name) == ["Old Mother", names.in_order(1)[0]]
  expect herd.splits.map(
    split => (split.hour, split.parent.weight / 1000, split.child.weight / 1000)
  ) == [(5, 156, 84)]
  expect (herd.parent_of(0), herd.parent_of(1), herd.children_of(0)) == (none, 0, [1])
  expect not herd.mice[0].disc().overlaps(herd.mice[1].disc())
}

// The ball lands 10 cm to the south, and a piece would go 84 mm south and west of that.
test "a piece that would land on the snowbank goes to another side" {
  (x, y, place) = each(
    (800, 600, Point { x: 716, y: 784 }),
    (100, 600, Point { x: 184, y: 784 }),
    (800, 1000, Point { x: 680, y: 1100 }),
  )
  mother = mouse_at("Mother", x, y, support: 0, grams: 240)
  expect herd_after_an_hour([mother]).mice[1].place() == place
}

test "a piece that would land in a crack, or on its lip, goes to another side" {
  y = each(784, 830)  // The second has its north lip at 809.
  mother = mouse_at("Mother", 800, 600, support: 0, grams: 240)
  expect herd_after_an_hour([mother], ice: ice_with([crack_at(716, y, 50)])).mice[1].place()
    == Point { x: 884, y: 784 }
}

test "a piece is as brown as the moss that it came from" {
  var coat = Coat(20_000)
  for edit patch in coat.patches { patch.green = 600 }

  herd = herd_after_an_hour([Mouse("Mother", 0, middle, coat, worn_pedestal(:south, 0))])
  greens = herd.mice.map(mouse => mouse.coat.patches.map(patch => patch.green))
  expect greens[1] == greens[0] and greens[1].min() == 591
}

test "a light mouse lands whole, and a heavy one stays whole until it falls" {
  expect herd_after_an_hour([mouse_at("Pip", 800, 600, support: 0, grams: 219)]).mice.size == 1
  expect herd_after_an_hour([mouse_at("Pip", 800, 600, grams: 360)]).mice.size == 1
}

test "a mouse splits from 220 g exactly" {
  (weight, count) = each((219_999, 1), (220_000, 2))
  var coat = Coat(18_000), ice = bare_ice()
  coat.patches[0].weight += weight - 216_000
  ice.toggle_shade(middle)  // So it doesn't grow.
  mother = Mouse("Mother", 0, middle, coat, worn_pedestal(:south, 0))
  expect herd_after_an_hour([mother], ice: ice).mice.size == count
}

fn after_splitting(mice: [Mouse]) -> Herd {
  var herd = Herd(mice)
  herd.split_the_heavy(5, bare_ice(), 1)
  herd
}

// A tiny mouse that would just touch the far edge of a piece on this side of the middle.
fn blocker(side: Side) -> Mouse { Mouse(side.name, 0, middle.toward(side, 17), Coat(100)) }

test "a piece finds the one gap between its neighbors" (gap: Side) {
  blockers = Side.all.filter(side => side != gap).map(blocker)
  herd = after_splitting(blockers + [just_landed("Mother", 800, 600)])
  expect herd.mice[8].place() == middle.toward(gap, 12)
}

test "a mouse that's hemmed in stays whole, and doesn't hold up the next" {
  heavy = [just_landed("Mother", 800, 600), just_landed("Aunt", 1200, 600)]
  herd = after_splitting(Side.all.map(blocker) + heavy)
  expect herd.splits.map(split => herd.mice[split.parent.id].name) == ["Aunt"]
}

test "the last name goes to the first to split, and then nobody can" {
  order = names.in_order(1)
  var mice = order[..73].map(tiny_mouse)
  mice.extend([just_landed(order[73], 800, 600), just_landed(order[74], 1200, 600)])
  herd = after_splitting(mice)
  expect herd.mice.map(mouse => mouse.name) == order
  expect herd.splits.map(split => split.parent.id) == [73]
}

test "a piece splits in its turn, once it's heavy enough and lands" {
  var herd = after_splitting([just_landed("Mother", 800, 600)]), ice = bare_ice()
  for hour in 6..calendar.last_hour {
    herd.pass_hour(hour, weather.at(1, hour), ice)
    herd.split_the_heavy(hour, ice, 1)
  }

  expect not herd.children_of(1).is_empty()
}

test "a mouse that falls into a crack stays on record, and doesn't split" {
  ice = ice_with([crack_at(800, 700, 150)])
  herd = herd_after_an_hour([mouse_at("Pip", 800, 600, support: 0, grams: 240)], ice: ice)
  expect herd.mice.map(mouse => (mouse.name, mouse.is_lost)) == [("Pip", true)]
  expect herd.count_on_ice() == 0
}
