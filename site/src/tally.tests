import ./helpers/samples { after_tumbles, mouse_at }
import ./rules/field { Point }
import ./rules/moss { Coat, Green, Milligrams }
import ./rules/mouse { Mouse }

fn with_one_patch(name: Str, weight: Milligrams, green: Green) -> Mouse {
  var coat = Coat(10_000)
  (coat.patches[0].weight, coat.patches[0].green) = (weight, green)
  Mouse(name, 0, Point { x: 500, y: 400 }, coat)
}

test "each honor has its own measure" {
  mice = [
    with_one_patch("Green", 8000, 1000), with_one_patch("Round", 10_000, 0),
    with_one_patch("Lumpy", 2000, 500),
  ]
  expect honors(Herd(mice))[..3].map(honor => honor.name) == ["Round", "Lumpy", "Green"]
}

test "a lost mouse wins no honor, and a lone one needs none" {
  lost = after_tumbles(mouse_at("Lost", 800, 740), [(3, :south), (40, :south)])
  (pip, tuft) = (with_one_patch("Pip", 8000, 0), with_one_patch("Tuft", 2000, 0))
  expect honors(Herd([lost, pip, tuft])).count(honor => honor.name != "Lost") == 4
  expect honors(Herd([lost, pip])).is_empty()
}
